// What a watcher's hands do to the bird's feather, and what the toolbox shows meanwhile.
import json
import test_tabs { BrowserTab, css }
import ./album
import ./looking { open_plate, run_for, seen_at }
import ./rules/birds { Bird }

with test_tabs

fn mode_shown(tab: BrowserTab) -> List<Text> {
  tab.texts(css(`[aria-label="Mode"] [aria-pressed="true"]`))
}

test "a watcher who picks Red at the last moment doesn't have the bird's feather saved" {
  set_time_limit(2m)
  tab = test_tabs.open_tab("/")
  tab.click("Pause")
  for _ in 72..329 { tab.click("One moment") }
  for name in ["Red", "One moment"] { tab.click(name) }
  expect tab.is_disabled("One moment") and mode_shown(tab) == ["Watch"]
  expect album.records_in(tab, [json.encode(Bird.peacock.script())]).is_empty()
}

test "after a pick, the bird's feather is the sixth in the fan until a reload" {
  set_time_limit(8m)
  tab = open_plate()
  run_for(tab, 20s)
  tab.click("Red")
  run_for(tab, 9600ms)
  expect seen_at(tab, 712.0, 275.0) == :pigment(:green)
  tab.reload()
  run_for(tab, 300ms)
  expect seen_at(tab, 712.0, 275.0) == :paper
}
