// A drawing of the marsh, and of which floods join which pools.

pub const drawing = """
    Rut ..... Wallow ===== Lily ===== Oxbow ===== the creek (always has fish)
                                        :
    Hoofprint           Claypan ===== Sedge

    ===== joined by any flood    ..... joined only by a high flood
  """
