// The season's jobs: digging a pool, and damming a channel.
part of season

pub type Job = dig(Site) | dam(Channel)
pub type Refusal = no_jobs_left | already_full(Site) | already_dammed

// Returns the first reason that the job can't be done now, or none if it can.
pub fn Season.refusal(self, job: Job) -> Refusal? {
  if @jobs_left == 0 { return :no_jobs_left }
  match job {
    :dig(site) => if @marsh.is_full(site) { :already_full(site) } else { none }
    :dam(channel) => if @marsh.is_dammed(channel) { :already_dammed } else { none }
  }
}

// Does the job at once, and lets no time pass.
pub fn Season.work(edit self, job: Job) {
  // A job is refused just when it can't be done, and then nothing changes.
  claim fails == not (old self).can_do(job)
  claim if fails { identical(self, old self) } else { @has_done(old self, job) }

  if @refusal(job) is some(reason) { fail reason }
  @jobs_left -= 1
  match job {
    :dig(site) => @marsh.dig(site)
    :dam(channel) => @marsh.dam(channel)
  }
}

// A pool can be dug if it's at least 1 cm under its brim, and so shows less than the brim's depth.
pub spec fn Season.can_do(self, job: Job) -> Bool {
  @jobs_left > 0 and @weeks_done < 16 and match job {
    :dig(site) => @marsh.pool(site).depth_mm + 10 <= site.brim_mm
    :dam(channel) => @marsh.weeks_of_dam(channel) == 0
  }
}

// Says whether this is the season that `was` becomes when the job is done. It uses one job, and
// leaves alone the week, the weather, the luck, the algae, the eggs and the past week's flood.
pub spec fn Season.has_done(self, was: Season, job: Job) -> Bool {
  @jobs_left == was.jobs_left - 1
    and @weeks_done == was.weeks_done
    and @weather == was.weather
    and identical(@luck, was.luck)
    and @algae == was.algae
    and @eggs_in_hand == was.eggs_in_hand
    and @broods == was.broods
    and has_same_flood(was.marsh, @marsh)
    and match job {
      :dig(site) => was_dug(was.marsh, @marsh, site)
      :dam(channel) => was_dammed(was.marsh, @marsh, channel)
    }
}

// Returns the last week that the channel's dam will stand.
pub fn Season.last_week_of_dam(self, channel: Channel) -> Int {
  min(@weeks_done + @marsh.weeks_of_dam(channel), season_weeks)
}
