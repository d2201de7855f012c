// A stand-in for the letters and emails that real notifiers send.
import ./notices { Notice, PartyId, Undelivered }

pub port Post {
  send(address: Str, notice: Notice) -> accepted | down | garbled
}

pub shared type FakePost {
  pub down: Set<Text> = Set(),
  pub garbled: Set<Text> = Set(),
  pub sent: List<(Text, Notice)> = [],
}

pub FakePost is Post {
  fn send(edit self, address: Str, notice: Notice) -> Post.send {
    if @down.has(address) { return :down }
    if @garbled.has(address) { return :garbled }
    @sent.push((address, notice))
    :accepted
  }
}

pub fn post_to(address: Str, notice: Notice) {
  match Post.send(address, notice) {
    :accepted => {}
    :down => fail Undelivered { reason: "{address} is down" }
    :garbled => panic("this notifier has a bug, and can't handle a garbled reply")
  }
}

// What the clerk is told when a notifier panics.
pub const panic_reason = "the notifier didn't finish, because the work panicked"
