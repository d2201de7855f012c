// A stand-in for the letters and emails that real notifiers send.
import ./notices { Notice, PartyId, Undelivered }

pub port Post {
  send(address: Str, notice: Notice) -> Bool
}

pub shared type FakePost { pub down: Set<Text> = Set(), pub sent: List<(Text, Notice)> = [] }

pub FakePost is Post {
  fn send(edit self, address: Str, notice: Notice) -> Bool {
    if @down.has(address) { return false }
    @sent.push((address, notice))
    true
  }
}

pub fn post_to(address: Str, notice: Notice) {
  if not Post.send(address, notice) { fail Undelivered { reason: "{address} is down" } }
}

// What the clerk is told when a notifier panics.
pub const panic_reason = "the notifier didn't finish, because the work panicked"
