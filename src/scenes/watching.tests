// A screen follows other people's changes, so even an empty update could tell a member that
// somebody has just entered. These scenes listen to all that reaches the browser, and note when.
import test_tabs { BrowserTab }
import server/scenarios { TestClient, wait }
import ../account { joined }
import ../fixtures { card, changing, entering, poster, with_one_job, withdrawing }
import ../main { play }

with scenarios, test_tabs

const tick = 50ms

data News { text: Text, after: Duration }

// Runs `happening`, and returns the next thing that the browser is sent.
fn next_news(tab: BrowserTab, happening: fn()) -> News {
  (began, heard) = (Clock.now(), tab.received_text().size)
  happening()
  while tab.received_text().size == heard {
    if Clock.now() - began > 1m { panic("the screen isn't following changes") }
    wait(tick)
  }

  News { text: tab.received_text().bytes[heard..].utf8_lossy(), after: Clock.now() - began }
}

type Act = idles | enters | changes | withdraws

fn perform(act: Act, member: TestClient) {
  match act {
    :idles => {}
    :enters => member.send(entering(card()))
    :changes => _ = member.send(changing(card(), poster()))
    :withdraws => member.send(withdrawing(card()))
  }
}

// While nothing changes, the server says so about every 25 seconds. Ann acts just after the second
// of those beats, and this returns whether the third differs from it, in its bytes or its timing.
// It stops there, since the fourth is a little late even if nobody does anything.
fn overhears(watcher: TestClient, address: Str, act: Act) -> Bool {
  ann = joined("ann")
  if act is :changes | :withdraws { ann.send(entering(card())) }
  tab = watcher.open_tab(address)
  wait(1s)
  _ = next_news(tab, () => {})
  usual = next_news(tab, () => {})
  news = next_news(tab, () => {
    wait(2130ms)
    perform(act, ann)
  })

  // Each beat is noticed up to a tick late.
  is_on_time = usual.after - tick * 2 < news.after < usual.after + tick * 2
  news.text != usual.text or not is_on_time
}

test "a member's open screen isn't told when another enters, changes or withdraws a piece" {
  set_time_limit(3m)
  (address, act) = (each("/", "/jobs/1", "/slips"), each(Act.enters, Act.changes, Act.withdraws))
  play(() => {
    _ = with_one_job()
    expect not overhears(joined("bo"), address, act)
  })
}

// This also shows that the test above would notice an update.
test "an operator's open screen is told only when the count of entries changes" {
  set_time_limit(3m)
  act = each(Act.idles, Act.enters, Act.changes, Act.withdraws)
  play(() => {
    expect overhears(with_one_job(), "/jobs/1", act) == (act is :enters | :withdraws)
  })
}
