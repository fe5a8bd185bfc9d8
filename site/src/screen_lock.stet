// Keeps a phone from locking while someone waits for the next vehicle.
import browser

const renew_after = 30s

// Runs until its task is stopped. A browser drops the lock whenever the tab is hidden, so it's
// asked for again from time to time. One that has no such lock, or refuses it, just dims as usual.
pub fn hold_off() {
  if not window.navigator.supports("wakeLock") { return }
  loop {
    hold_briefly()
    await sleep(renew_after)
  }
}

action hold_briefly() {
  overlap if running

  lock = await window.navigator.wake_lock.request() catch _ { return }
  await sleep(renew_after * 2)
  await lock.release() catch _ {}
}
