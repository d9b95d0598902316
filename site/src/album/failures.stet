// What the album does when the browser refuses to read the saves, or to save.
part of album

// ## Refused reads

// A read that has been refused isn't waited for.
pub live is_loading = (@records.is_loading and not @records.is_unavailable)
  or (@stars.is_loading and not @stars.is_unavailable)

// Whether the browser refused the latest read, so that there may be more feathers and stars.
pub live is_unavailable = @records.is_unavailable or @stars.is_unavailable

// Only the clock can put a new feather after those that can't be read. Their numbers have risen by
// one for each feather, or jumped to the time as this one does.
fn next_number() -> Size {
  unseen = if @is_unavailable { Clock.now().ms() } else { 0 }
  latest = Size.of(max(@roster.feathers.last()?.number else 0, unseen)) else 0
  Size.of(latest + 1) else latest
}

// Without the stars, records that have already gone would be counted. A later visit makes room.
live can_count_feathers = @records.is_unavailable or not @stars.is_unavailable

// ## Failed saves

// A save that's under way hasn't failed yet, so each failure turns this true afresh.
pub live has_failed = (@records.has_failed or @stars.has_failed) and not @is_saving

live is_saving = follow_save.running

// This follows each change until it's saved or refused. Whatever failed before is tried with it.
action follow_save() {
  restart if running

  retry_failed_saves()
  await wait_for_storage()
}

// Stet's storage has no call to try again, or to wait for a try. The two functions below do those
// jobs with a key that nothing is stored under.
const unused_key = "nothing"

// Records try again at their own next change, even one that changes nothing.
fn retry_failed_saves() {
  if @records.has_failed { @records.remove(unused_key) }
  if @stars.has_failed { @stars.remove(unused_key) }
}

// Records have begun to save by the next draw, and Storage answers its calls in order.
fn wait_for_storage() {
  await next_draw()
  _ = await Storage.get_file(unused_key)
}
