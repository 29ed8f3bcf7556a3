// Withholds a notification until the guest's threshold is reached.

part of guestring

// Says whether to interrupt the guest now: its threshold has been reached, and hadn't been at the
// last notification. Call it after each batch of `next` and `complete` calls, since a rejection
// counts too, and even if `next` failed.
pub fn Ring.take_notification(edit self, memory: [u8]) -> Bool {
  require @layout.end() <= memory.size

  // The latest count, up to `completed`, that has the threshold's 32 bits.
  spec reached =
    old @completed - (old @completed - memory.load_le32(old @layout.address + 4)).floor_mod(1 << 32)

  claim result == (old @announced < reached and @completed - reached < 1 << 31)
  claim @announced == if result { @completed } else { old @announced }
  claim @keeps_setup(old self) and @taken == old @taken and @completed == old @completed
  claim identical(@waiting_requests, old @waiting_requests)

  // The threshold wraps, so it stands for whichever count is nearest to `completed`.
  passed_by = i32.wrap(u32.wrap(@completed) -% memory.load_le32(@layout.threshold_at()))
  is_due = 0 <= passed_by < @completed - @announced
  if is_due { @announced = @completed }
  is_due
}
