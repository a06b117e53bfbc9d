// The orders that tests draw at random, and the lines that a player would type for them.
import ./marsh { Channel, Site }

pub type Few = Int where 1 <= it <= 9

pub type Order =
  | lay(Site, Few)
  | dig(Site)
  | dam(Channel)
  | call(Site)
  | next(Few)
  | look
  | ledger
  | history

pub fn Order.line(self) -> Text {
  match self {
    :lay(site, clutches) => "lay {site.name} {clutches}"
    :dig(site) => "dig {site.name}"
    :dam(channel) => "dam {channel.name.replace("_", " ")}"
    :call(site) => "call {site.name}"
    :next(weeks) => "next {weeks}"
    :look => "look"
    :ledger => "ledger"
    :history => "history"
  }
}
