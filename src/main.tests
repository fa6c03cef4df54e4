// These tests run the real main on a simulated network, disk and clock. client.tests has the
// helpers that talk to it, and says how requests and replies are written here.
import random
import tasks
import server/scenarios { close, move_clock, power_loss, start, wait, write_bytes }
import ./client {
  ask, at, charge_shown, fetch, now_row, open_timeline, picture_row, pictures_left, pictures_shown,
  sell, short_time, sign_in, tell, time_until, token, wait_for_next_second, wait_until,
}
import ./ledger { Sheet, Thing, Things, Version }

with scenarios

// ## Where scenes begin, and what several sections share

const figures = "battery=100000 reserve=20000 storage=1000 idle=10 camera=100 wheels=20 radio=30 "
  + "turn=60 settle=5"

const lean_figures = "battery=100000 reserve=20000 storage=1000 idle=10 camera=100 wheels=0 "
  + "radio=0 turn=60 settle=0"

fn with_server(is_clock_stopped: Bool = false, scenario: fn()) {
  var settings: List<Text> = ["--listen", "127.0.0.1:8090"]
  if is_clock_stopped { settings.append(["--now", at("09:00:00")]) }
  settings.push("TOKENS=ann:{token("ann")},bob:{token("bob")}")
  scenarios.run(main, settings: settings.map(it => it[..]), scenario)
}

// Starts the server again on the same folder, with its clock stopped at this time.
fn restart_at(time: Str) { start(["--listen", "127.0.0.1:8090", "--now", time]) }

fn restart_both_at(time_of_day: Str) {
  restart_at(at(time_of_day))
  for seller in ["ann", "bob"] {
    close(seller)
    sign_in(seller, seller)
  }
}

// Commits the satellite with a full battery, in sunlight until 10:00.
fn set_up(connection: Str) {
  tell(connection, [
    "BEGIN",
    "SATELLITE {figures}",
    "CHARGE 100000",
    "SUN morning 09:00:00 10:00:00 60",
    "COMMIT",
  ])
}

// Signs both sellers in, on connections named after them, and commits a day's windows.
fn with_windows(is_clock_stopped: Bool = false, scenario: fn()) {
  with_server(is_clock_stopped, () => {
    for seller in ["ann", "bob"] { sign_in(seller, seller) }
    set_up("ann")
    tell("ann", [
      "BEGIN",
      "TARGET oslo-1 09:30:00 09:32:00 oslo 10",
      "TARGET lima-1 09:40:00 09:42:00 lima -20",
      "CONTACT first 09:50:00 09:55:00 10",
      "CONTACT second 10:50:00 10:55:00 10",
      "COMMIT",
    ])
    scenario()
  })
}

// Commits a plan that ends at 10:00:00 with 43,600 J, and needs 41,000. A picture uses 100 J for
// each of its seconds.
fn with_lean_day(scenario: fn()) {
  with_server(is_clock_stopped: true, () => {
    for seller in ["ann", "bob"] { sign_in(seller, seller) }
    tell("ann", [
      "BEGIN",
      "SATELLITE {lean_figures} margin=21000",
      "CHARGE 40000",
      "SUN s1 09:00:00 10:00:00 11",
      "TARGET v 09:30:00 09:32:00 x 0",
      "CONTACT c 09:50:00 09:55:00 10",
      "COMMIT",
    ])
    scenario()
  })
}

// The last build without a margin saved this: the lean day, with a picture of 27 s.
const old_folder = embed "../test/before-margin/"

fn with_old_folder(scenario: fn()) {
  paths = old_folder.map(((name, _)) => "data/{name}")
  files = List.filled_by(paths.size, i => (paths[i][..], old_folder[i].1))
  scenarios.run(main, autostart: false, files: files, () => {
    start(["--listen", "127.0.0.1:8090", "--now", at("09:00:00"), "TOKENS=ann:{token("ann")}"])
    sign_in("ann", "ann")
    scenario()
  })
}

// Ann's picture a starts at 09:30:00, and Bob's b at 09:30:20. Ann has a new draft.
fn with_two_sold(is_clock_stopped: Bool = true, scenario: fn()) {
  with_server(is_clock_stopped, () => {
    for seller in ["ann", "bob"] { sign_in(seller, seller) }
    tell("ann", [
      "BEGIN",
      "SATELLITE {lean_figures}",
      "CHARGE 40000",
      "SUN s 09:00:00 12:00:00 11",
      "TARGET x1 09:30:00 09:31:00 x 0",
      "TARGET y1 09:30:00 09:31:00 y 10",
      "TARGET y2 10:30:00 10:31:00 y 20",
      "CONTACT c1 09:50:00 09:55:00 10",
      "CONTACT c2 11:00:00 11:05:00 10",
      "COMMIT",
    ])
    sell("ann", "PICTURE a x 10 100 12:00:00")
    sell("bob", "PICTURE b y 10 100 12:00:00 09:30:15")
    tell("ann", ["BEGIN"])
    scenario()
  })
}

// Bob's e starts at 09:30:30, arrives at 09:50:30 and is due at 10:00:00. Both have a new draft.
fn with_three_sold(is_clock_stopped: Bool = true, scenario: fn()) {
  with_two_sold(is_clock_stopped, () => {
    sell("bob", "PICTURE e y 10 100 10:00:00")
    tell("bob", ["BEGIN"])
    scenario()
  })
}

// Commits both sellers' drafts at the same time, and returns the replies in sorted order.
fn commit_together() -> List<Text> {
  simulate(only: [], () => tasks.map(["ann", "bob"], seller => ask(seller, "COMMIT"))).sorted()
}

fn refit_three_seconds_later(connection: Str) {
  tell(connection, ["TARGET x1 09:30:03 09:31:03 x 0"])
  expect ask(connection, "CHECK") == "ERR unseen a"
  expect ask(connection, "REFIT")
    == "OK 2 / a ann 09:30:00 09:30:03 09:50:10 / b bob 09:30:20 09:30:23 09:50:20"
}

// ## Connecting

test "a client that doesn't sign in is cut off, and its later lines aren't run" {
  with_server(() => {
    for first_line in ["LOGIN {token("eve")}", "SATELLITE", ""] {
      reply = write_bytes("eve {first_line}", "{first_line}\nSATELLITE\n", 1s)
      expect reply.bytes() == "ERR login\n"
      expect reply.is_closed()
    }
  })
}

test "a typing mistake keeps the connection, and an endless line closes it" {
  with_server(() => {
    sign_in("ann", "ann")
    expect ask("ann", "SATELITE") == "ERR unknown"
    expect ask("ann", "x".repeat(2_000)) == "ERR too-long"
  })
}

// ## Drafts and commits

test "a draft is private until it's committed, and then survives a power failure" {
  with_server(() => {
    for seller in ["ann", "bob"] { sign_in(seller, seller) }
    expect ask("ann", "SATELLITE {figures}") == "ERR no-draft"
    tell("ann", ["BEGIN", "SATELLITE {figures}"])
    expect ask("ann", "BEGIN") == "ERR in-draft"
    expect ask("ann", "SATELLITE") == "OK {figures} margin=0"
    expect ask("bob", "SATELLITE").starts_with("OK battery=0 ")

    expect ask("ann", "COMMIT") == "ERR no-charge"
    tell("ann", ["CHARGE 100000", "COMMIT"])
    power_loss()
    start([])
    sign_in("later", "bob")
    expect ask("later", "SATELLITE") == "OK {figures} margin=0"
  })
}

test "a refused commit saves nothing, and its draft can be mended or given up" {
  with_server(() => {
    for seller in ["ann", "bob"] { sign_in(seller, seller) }
    set_up("ann")
    tell("ann", ["BEGIN", "CONTACT late 10:05:00 10:15:00 1", "CONTACT early 10:00:00 10:05:01 1"])
    expect ask("ann", "CHECK") == "ERR overlap early late"
    expect ask("ann", "COMMIT") == "ERR overlap early late"
    tell("bob", ["BEGIN"])
    expect ask("bob", "DROP CONTACT late") == "ERR missing late"

    tell("ann", ["CONTACT early 10:00:00 10:05:00 1", "COMMIT"])
    tell("bob", ["DROP CONTACT late", "ROLLBACK", "BEGIN", "DROP CONTACT late"])
  })
}

test "when two people change the same thing, the second has to look again" {
  with_server(() => {
    for i, seller in ["ann", "bob"] {
      sign_in(seller, seller)
      tell(seller, ["BEGIN", "SUN day 09:00:00 12:00:00 5{i}"])
      tell(seller, ["SATELLITE {figures}", "CHARGE 100000"])
    }

    tell("ann", ["COMMIT"])
    expect ask("bob", "COMMIT") == "ERR conflict satellite"
    tell("bob", ["UNDO SATELLITE", "SATELLITE {figures}"])
    expect ask("bob", "COMMIT") == "ERR conflict charge"
    tell("bob", ["CHARGE 100000"])
    expect ask("bob", "COMMIT") == "ERR conflict day"
    tell("bob", ["UNDO SUN day", "COMMIT"])
  })
}

test "correcting a draft's figures doesn't undo a reserve that someone has raised meanwhile" {
  with_server(() => {
    for seller in ["ann", "bob"] { sign_in(seller, seller) }
    set_up("ann")
    raised = figures.replace("reserve=20000", "reserve=50000")
    tell("ann", ["BEGIN", "SATELLITE {figures.replace("idle=10", "idle=21")}"])
    tell("bob", ["BEGIN", "SATELLITE {raised}", "COMMIT"])
    tell("ann", ["SATELLITE {figures.replace("idle=10", "idle=12")}"])
    expect ask("ann", "COMMIT") == "ERR conflict satellite"
    expect ask("bob", "SATELLITE") == "OK {raised} margin=0"

    tell("ann", ["UNDO SATELLITE"])
    expect ask("ann", "UNDO SATELLITE") == "ERR missing satellite"
    expect ask("ann", "SATELLITE") == "OK {raised} margin=0"
    tell("ann", ["SATELLITE {raised.replace("idle=10", "idle=12")}", "COMMIT"])
  })
}

test "of two drafts that each fit alone, only one is committed if together they don't" {
  with_windows(() => {
    for seller in ["ann", "bob"] { tell(seller, ["BEGIN"]) }
    expect ask("ann", "PICTURE a oslo 10 600 11:00:00").starts_with("OK ")
    expect ask("bob", "PICTURE b lima 10 600 11:00:00").starts_with("OK ")
    expect commit_together() == ["ERR storage 09:40:01", "OK"]
  })
}

test "two drafts that fit together are both committed" {
  with_windows(() => {
    for seller in ["ann", "bob"] { tell(seller, ["BEGIN"]) }
    expect ask("ann", "PICTURE a oslo 10 500 11:00:00").starts_with("OK ")
    expect ask("bob", "PICTURE b lima 10 500 11:00:00").starts_with("OK ")
    expect commit_together() == ["OK", "OK"]
    tell("ann", ["BEGIN"])
    expect ask("ann", "PICTURE c lima 10 1 11:00:00").starts_with("ERR no-fit storage")
  })
}

// This runs many times, each with a crash, a power loss or a disk fault at a different step.
test "whatever fails, a draft is saved whole or not at all, and a confirmed one is kept" {
  with_windows(() => {
    sell("ann", "PICTURE old oslo 10 100 11:00:00")
    tell("ann", ["BEGIN", "DROP PICTURE old"])
    for name in ["a", "b"] {
      expect ask("ann", "PICTURE {name} lima 10 100 11:00:00").starts_with("OK ")
    }

    reply = simulate(() => ask("ann", "COMMIT"))

    sign_in("reader", "bob")
    shown = pictures_shown("reader")
    expect shown == ["a", "b"] or (shown == ["old"] and reply != "OK")
  })
}

// ## Windows and the satellite's figures

test "a night that would drain the battery is refused" {
  with_server(() => {
    sign_in("ann", "ann")
    set_up("ann")
    tell("ann", ["BEGIN", "SUN noon 12:13:21 13:00:00 60"])
    expect ask("ann", "COMMIT") == "ERR battery 12:13:21"
    tell("ann", ["SUN noon 12:13:20 13:00:00 60", "COMMIT"])
  })
}

test "slower turns are refused for pictures still to be taken, and not for those already aboard" {
  slower = each(figures.replace("settle=5", "settle=6"), figures.replace("turn=60", "turn=30"))
  with_windows(() => {
    tell("ann", ["BEGIN", "TARGET bern-1 09:30:00 09:32:00 bern 20", "COMMIT"])
    sell("ann", "PICTURE a oslo 10 100 11:00:00")
    sell("ann", "PICTURE b bern 10 100 11:00:00")
    tell("bob", ["BEGIN", "SATELLITE {slower}"])
    expect ask("bob", "COMMIT") == "ERR turn a b"
    wait(35m)
    tell("bob", ["COMMIT"])
    expect pictures_shown("bob") == ["a", "b"]
  })
}

test "new turning figures are past while a turn is under way, and accepted once it's over" {
  faster = "SATELLITE {lean_figures.replace("turn=60", "turn=120")}"
  with_two_sold(() => {
    restart_both_at("09:30:15")
    tell("ann", ["BEGIN", faster])
    for request in ["CHECK", "REFIT", "COMMIT"] {
      expect (request, ask("ann", request)) == (request, "ERR past b")
    }

    restart_both_at("09:30:21")
    tell("ann", ["BEGIN", faster, "COMMIT"])
  })
}

test "a prediction that's loaded under a new name leaves the old target window in force" {
  with_two_sold(() => {
    tell("ann", ["TARGET x9 09:30:03 09:31:03 x 5", "CHECK"])
    expect ask("ann", "REFIT") == "OK 0"
    tell("ann", ["DROP TARGET x1"])
    expect ask("ann", "CHECK") == "ERR unseen a"
    expect ask("ann", "REFIT") == "OK 1 / a ann 09:30:00 09:30:03 09:50:10"
  })
}

test "a name that's used twice in one load keeps only the second window" {
  with_two_sold(() => {
    tell("ann", ["CONTACT sv 11:20:00 11:25:00 10", "CONTACT sv 11:40:00 11:45:00 10", "COMMIT"])
    expect ask("ann", "TIMELINE 11:10:00") == "OK 4"
    expect fetch("ann")[0]
      == "11:40:00 contact sv from=11:40:00 to=11:45:00 rate=10 "
        + "charge=47600 captured=200 delivered=200 aboard=0"
  })
}

// ## CHARGE

// The charge moves each second, so this commits as one begins, and looks within it.
fn charge_on_commit(connection: Str) -> Int? {
  wait_for_next_second()
  tell(connection, ["COMMIT"])
  charge_shown(connection)
}

// Sends a CHARGE, and returns the second in which it was given.
fn give_charge(connection: Str, charge: Int) -> Int {
  given_at = Clock.now().seconds()
  tell(connection, ["CHARGE {charge}"])
  given_at
}

// What that charge is by now. The morning's sun gives 50 W more than the satellite uses.
fn in_the_sun(charge: Int, given_at: Int) -> Int {
  min(charge + 50 * (Clock.now().seconds() - given_at), 100_000)
}

// Ann's picture has to wait for the battery, which gains 1 J a second. It's 09:00:02, and she has
// given this charge in a new draft.
fn with_charge_given(charge: Int, scenario: fn()) {
  with_server(is_clock_stopped: true, () => {
    for seller in ["ann", "bob"] { sign_in(seller, seller) }
    tell("ann", [
      "BEGIN",
      "SATELLITE {lean_figures}",
      "CHARGE 20300",
      "SUN s 09:00:00 12:00:00 11",
      "TARGET x1 09:30:00 09:40:00 x 0",
      "CONTACT c1 09:50:00 09:55:00 10",
    ])
    expect ask("ann", "PICTURE a x 25 100 12:00:00") == "OK 09:36:15 09:50:10"
    tell("ann", ["COMMIT"])

    start(["--listen", "127.0.0.1:8090", "TOKENS=ann:{token("ann")}"])
    close("ann")
    sign_in("ann", "ann")
    tell("ann", ["BEGIN"])
    move_clock(time_until("09:00:02"))
    tell("ann", ["CHARGE {charge}"])
    scenario()
  })
}

test "once the windows have run out, the charge has to be given again" {
  with_server(() => {
    sign_in("before", "ann")
    set_up("before")
    wait(2h)
    sign_in("after", "ann")
    tell("after", ["BEGIN", "SUN noon 12:00:00 13:00:00 60"])
    expect ask("after", "COMMIT") == "ERR no-charge"
    tell("after", ["CHARGE 60000", "COMMIT"])
  })
}

test "a charge that was read a while ago can't be committed as the charge now" {
  with_server(() => {
    sign_in("ann", "ann")
    set_up("ann")
    tell("ann", ["BEGIN", "CHARGE 90000"])
    wait(62s)
    expect ask("ann", "COMMIT") == "ERR stale-charge"
    tell("ann", ["CHARGE 80000", "COMMIT"])
  })
}

// The battery has 100 s of darkness in it, and the sun is 110 s away.
test "waiting to commit a first charge doesn't get a night past the reserve" {
  with_server(() => {
    sign_in("ann", "ann")
    dawn = short_time(Clock.now().seconds() + 110)
    tell("ann", ["BEGIN", "SATELLITE {figures}", "CHARGE 21000", "SUN morning {dawn} 10:00:00 60"])
    expect ask("ann", "COMMIT").starts_with("ERR battery ")
    wait(20s)
    expect ask("ann", "COMMIT").starts_with("ERR battery ")
  })
}

test "what a picture uses between a charge's reading and its commit is taken off it" {
  with_windows(() => {
    sell("ann", "PICTURE a oslo 10 100 11:00:00")
    wait_until("09:29:30")
    tell("bob", ["BEGIN", "CHARGE 90000"])
    wait_until("09:30:19")

    // The sun gave 60 W. It drew 10 for 25 s, 30 for a turn of 15, and 110 for a picture of 10.
    expect charge_on_commit("bob") == 90_000 + 25 * 50 + 15 * 30 - 10 * 50
  })
}

test "the charge that the timeline shows can be committed two seconds later" {
  with_charge_given(20_302, () => {
    wait_until("09:00:04")
    tell("ann", ["COMMIT"])
    expect now_row("ann").starts_with("09:00:04 now - charge=20304 ")
  })
}

test "what a refit finds after a low charge in sunlight can be committed two seconds later" {
  with_charge_given(20_202, () => {
    wait_until("09:00:04")
    expect ask("ann", "REFIT") == "OK 1 / a ann 09:36:15 09:37:55 09:50:10"
    wait_until("09:00:06")
    tell("ann", ["COMMIT"])
  })
}

test "a charge in sunlight fits the draft's battery, and the committed one too if it did at first" {
  (battery, given, saved) = each(
    (50_000, 49_999, 50_000),
    (200_000, 99_999, 100_000),
    (200_000, 150_000, 150_004),
    (200_000, 199_999, 200_000),
  )

  with_charge_given(given, () => {
    tell("ann", ["SATELLITE {lean_figures.replace("battery=100000", "battery={battery}")}"])
    wait_until("09:00:06")
    tell("ann", ["COMMIT"])
    expect charge_shown("ann") == saved
  })
}

test "a charge gains no more than fills the battery, and one above that is still refused" {
  with_charge_given(99_999, () => {
    wait_until("09:00:06")
    tell("ann", ["COMMIT"])
    expect charge_shown("ann") == 100_000
  })

  with_charge_given(100_001, () => {
    wait_until("09:00:06")
    expect ask("ann", "COMMIT") == "ERR overcharged"
  })
}

// Bob's reading counts even if it's in the same second, or only confirms what the plan had.
test "a charge doesn't replace one that someone else has committed since it was given" {
  (newer, pause) = (each(30_000, 100_000), each(0s, 20s))
  with_server(() => {
    for seller in ["ann", "bob"] { sign_in(seller, seller) }
    set_up("ann")
    tell("ann", ["BEGIN", "CHARGE 90000"])
    wait(pause)
    tell("bob", ["BEGIN"])
    newer_at = give_charge("bob", newer)
    expect charge_on_commit("bob") == in_the_sun(newer, newer_at)
    expect ask("ann", "CHECK") == "ERR conflict charge"
    expect ask("ann", "COMMIT") == "ERR conflict charge"
    expect charge_shown("bob") == in_the_sun(newer, newer_at)

    newest_at = give_charge("ann", 40_000)
    expect charge_on_commit("ann") == in_the_sun(40_000, newest_at)
  })
}

test "a commit that gives no charge neither conflicts with one nor undoes it" {
  first = each(0, 1)
  with_server(() => {
    sellers = ["ann", "bob"]
    for seller in sellers { sign_in(seller, seller) }
    set_up("ann")
    tell("ann", ["BEGIN"])
    given_at = give_charge("ann", 90_000)
    tell("bob", ["BEGIN", "SUN noon 11:00:00 12:00:00 60"])
    expect charge_on_commit(sellers[first]) == in_the_sun([90_000, 100_000][first], given_at)
    tell(sellers[1 - first], ["COMMIT"])
    expect charge_shown("bob") == in_the_sun(90_000, given_at)
  })
}

test "of two charges committed together, the plan has the one that was accepted" {
  with_windows(is_clock_stopped: true, () => {
    (sellers, charges) = (["ann", "bob"], [90_000, 30_000])
    for i, seller in sellers { tell(seller, ["BEGIN", "CHARGE {charges[i]}"]) }
    replies = simulate(only: [], () => tasks.map(sellers, seller => ask(seller, "COMMIT")))
    expect replies.sorted() == ["ERR conflict charge", "OK"]
    winner = if replies[0] == "OK" { 0 } else { 1 }
    expect charge_shown(sellers[winner]) == charges[winner]
  })
}

test "a charge has no UNDO, and only COMMIT minds how old it is" {
  with_two_sold(is_clock_stopped: false, () => {
    move_clock(time_until("09:00:00"))
    tell("ann", ["CHARGE 30000"])
    expect ask("ann", "UNDO CHARGE") == "ERR unknown"
    wait_until("09:01:01")
    tell("ann", ["CHECK"])
    expect ask("ann", "REFIT") == "OK 0"
    expect ask("ann", "COMMIT") == "ERR stale-charge"
  })
}

// ## PICTURE and DROP PICTURE

test "a seller is told when each picture will be taken and when it will arrive" {
  with_windows(() => {
    tell("ann", ["BEGIN"])
    expect ask("ann", "PICTURE a oslo 10 600 11:00:00") == "OK 09:30:00 09:51:00"
    expect ask("ann", "PICTURE b oslo 10 300 11:00:00") == "OK 09:30:15 09:51:30"
    expect ask("ann", "PICTURE b lima 10 1 11:00:00") == "ERR exists b"
    expect ask("ann", "PICTURE c lima 10 101 11:00:00") == "ERR no-fit storage 09:40:01"
    expect ask("ann", "PICTURE c lima 10 100 09:51:39") == "ERR no-fit late c"
    expect ask("ann", "PICTURE c rome 10 100 11:00:00") == "ERR no-fit window"
    expect ask("ann", "PICTURE c lima 10 100 11:00:00 09:41:00") == "OK 09:41:00 09:51:40"
  })
}

test "only its seller can remove a picture, which frees its storage" {
  with_windows(() => {
    sell("ann", "PICTURE a oslo 10 1000 11:00:00")
    tell("bob", ["BEGIN"])
    expect ask("bob", "DROP PICTURE a") == "ERR not-yours a"
    expect ask("bob", "PICTURE b lima 10 1 11:00:00").starts_with("ERR no-fit storage")
    tell("ann", ["BEGIN", "DROP PICTURE a", "COMMIT"])
    expect ask("bob", "PICTURE b lima 10 1 11:00:00").starts_with("OK ")
  })
}

test "a picture whose turn has begun can be neither added nor removed" {
  with_windows(() => {
    sell("ann", "PICTURE a oslo 10 100 11:00:00")
    tell("ann", ["BEGIN", "DROP PICTURE a"])
    tell("bob", ["BEGIN"])
    expect ask("bob", "PICTURE b lima 10 100 11:00:00").starts_with("OK ")

    wait(45m)
    expect ask("ann", "COMMIT") == "ERR past a"
    expect ask("bob", "COMMIT") == "ERR past b"
    tell("ann", ["UNDO PICTURE a"])
    expect ask("ann", "DROP PICTURE a") == "ERR past a"

    wait(10m)
    expect ask("bob", "COMMIT") == "ERR past b"
    tell("bob", ["DROP PICTURE b", "COMMIT"])
  })
}

// ## DROP CONTACT

// Nothing needs c1 any more, and the clock has run on to two seconds before it.
fn with_spare_contact(scenario: fn()) {
  with_three_sold(is_clock_stopped: false, () => {
    tell("bob", ["DUE e 11:30:00", "COMMIT"])
    wait_until("09:49:58")
    scenario()
  })
}

test "a contact can be removed only if every promised picture still arrives in time" {
  with_windows(() => {
    sell("ann", "PICTURE a oslo 10 600 10:50:59")
    tell("bob", ["BEGIN"])
    expect ask("bob", "DROP CONTACT first") == "ERR late a"
    tell("bob", ["CHECK", "CONTACT second 10:50:00 10:55:00 11"])
    tell("bob", ["DROP CONTACT first", "COMMIT", "BEGIN"])
    expect ask("bob", "DROP CONTACT second") == "ERR late a"

    // Shortening it is no way around that.
    tell("bob", ["CONTACT second 10:50:00 10:50:01 11"])
    expect ask("bob", "COMMIT") == "ERR late a"
  })
}

test "a contact isn't removed while someone else commits a picture that needs it" {
  with_windows(() => {
    tell("bob", ["BEGIN", "DROP CONTACT first"])
    tell("ann", ["BEGIN"])
    expect ask("ann", "PICTURE a oslo 10 600 10:00:00").starts_with("OK ")
    expect commit_together() == ["ERR late a", "OK"]
  })
}

test "of an earlier due time and a lost contact that are committed together, one is refused" {
  with_two_sold(() => {
    tell("ann", ["DROP CONTACT c1"])
    tell("bob", ["BEGIN", "DUE b 10:00:00"])
    expect commit_together() == ["ERR late b", "OK"]
  })
}

test "a contact can be dropped once the picture that's aboard is due no sooner than the next" {
  request = each("REFIT c1", "DROP CONTACT c1")
  with_three_sold(() => {
    restart_both_at("09:40:00")
    tell("bob", ["BEGIN"])
    expect ask("bob", "DROP CONTACT c1") == "ERR late e"
    tell("bob", ["DUE e 11:00:29"])
    expect ask("bob", "DROP CONTACT c1") == "ERR late e"
    tell("bob", ["DUE e 11:00:30"])
    expect ask("bob", request) == if request == "REFIT c1" { "OK 0" } else { "OK" }
    tell("bob", ["COMMIT"])
    expect picture_row("ann", "e").contains(" due=11:00:30 arrives=11:00:30 charge=")
  })
}

test "a contact can be swapped while a picture that's due before it is late" {
  dropped = each("c2", "c3")
  with_three_sold(() => {
    tell("ann", ["CONTACT c1 09:59:35 10:05:00 10", "CONTACT c3 11:00:03 11:05:03 10"])
    tell("ann", ["DROP CONTACT {dropped}"])
    expect ask("ann", "COMMIT") == "ERR late e"
  })
}

test "a swap is still refused if the new contact is too short for a picture" {
  with_three_sold(() => {
    tell("ann", ["CONTACT c0 09:54:00 09:54:29 10"])
    expect ask("ann", "DROP CONTACT c1") == "ERR late e"
    tell("ann", ["CONTACT c0 09:54:00 09:54:30 10", "DROP CONTACT c1", "COMMIT"])
  })
}

test "a contact can be dropped in its last second, and is missing once it's over" {
  with_three_sold(() => {
    restart_both_at("09:55:00")
    tell("ann", ["BEGIN"])
    for request in ["DROP CONTACT c1", "REFIT c1"] {
      expect (request, ask("ann", request)) == (request, "ERR missing c1")
    }

    tell("ann", ["DROP TARGET x1"])
    restart_both_at("09:54:59")
    tell("ann", ["BEGIN", "DROP CONTACT c1", "COMMIT"])
  })
}

test "a drop is past once its contact has begun, and another then drops only the rest" {
  drop = each("DROP CONTACT c1", "REFIT c1")
  with_spare_contact(() => {
    expect ask("ann", drop) == if drop == "REFIT c1" { "OK 0" } else { "OK" }
    wait_until("09:50:00")
    tell("ann", ["CHECK"])
    wait_until("09:50:01")
    order = "PICTURE f y 10 100 12:00:00"
    for request in ["CHECK", "COMMIT", "TIMELINE", "SATELLITE", "REFIT", "REFIT c2", order] {
      expect (request, ask("ann", request)) == (request, "ERR past c1")
    }

    wait_until("09:50:25")
    tell("ann", ["UNDO CONTACT c1", "DROP CONTACT c1", "COMMIT"])
    expect now_row("ann").ends_with(" delivered=250 aboard=50")
  })
}

test "a drop of the rest of a contact is past once that's over, whoever has committed since" {
  has_bob_committed = each(false, true)
  with_spare_contact(() => {
    wait_until("09:50:25")
    tell("ann", ["DROP CONTACT c1"])
    wait_until("09:54:59")
    tell("ann", ["CHECK"])
    wait_until("09:55:00")
    if has_bob_committed { tell("bob", ["BEGIN", "COMMIT"]) }
    expect ask("ann", "COMMIT") == "ERR past c1"
    tell("ann", ["UNDO CONTACT c1", "COMMIT"])
  })
}

test "a new contact under a dropped one's name doesn't hide that the drop is past" {
  is_dropped = each(false, true)
  with_spare_contact(() => {
    if is_dropped { tell("ann", ["DROP CONTACT c1"]) }
    tell("ann", ["CONTACT c1 10:10:00 10:15:00 10"])
    wait_until("09:50:01")
    expect ask("ann", "CHECK") == if is_dropped { "ERR past c1" } else { "OK" }
    tell("ann", ["DROP CONTACT c1"])
    expect ask("ann", "COMMIT") == if is_dropped { "ERR past c1" } else { "OK" }
  })
}

test "taking back a contact that the draft added is never past, even beside a namesake" {
  with_spare_contact(() => {
    new_contact = "CONTACT c3 09:56:00 09:57:00 10"
    tell("ann", [new_contact])
    tell("bob", ["BEGIN", new_contact, "COMMIT"])
    tell("ann", ["DROP CONTACT c3"])
    wait_until("09:56:01")
    tell("ann", ["COMMIT"])
  })
}

test "with the clock behind, a drop goes by the time that the plan has got to" {
  with_three_sold(() => {
    restart_both_at("09:50:30")
    tell("bob", ["BEGIN", "COMMIT"])
    restart_both_at("09:49:59")
    tell("ann", ["BEGIN", "DROP CONTACT c1", "COMMIT"])
  })
}

test "a contact that the draft added and that's over is missing, but can be undone" {
  with_two_sold(() => {
    tell("ann", ["CONTACT old 08:00:00 08:05:00 10"])
    for request in ["DROP CONTACT old", "REFIT old"] {
      expect (request, ask("ann", request)) == (request, "ERR missing old")
    }

    tell("ann", ["UNDO CONTACT old"])
    expect ask("ann", "UNDO CONTACT old") == "ERR missing old"
  })
}

test "a draft with both a conflict and a drop that's past is told of the conflict first" {
  with_two_sold(is_clock_stopped: false, () => {
    wait_until("09:49:58")
    tell("ann", ["DROP CONTACT c1", "SUN s 09:00:00 12:00:00 12"])
    tell("bob", ["BEGIN", "SUN s 09:00:00 12:00:00 13", "COMMIT"])
    wait_until("09:50:01")
    expect ask("ann", "CHECK") == "ERR conflict s"
    tell("ann", ["UNDO SUN s"])
    expect ask("ann", "CHECK") == "ERR past c1"
  })
}

// ## REFIT

test "a refit moves anyone's pictures in private, and the quoted start survives a restart" {
  with_two_sold(() => {
    as_sold = picture_row("bob", "b")
    refit_three_seconds_later("ann")
    expect ask("ann", "REFIT") == "OK 0"
    expect ask("ann", "DROP PICTURE b") == "ERR not-yours b"
    expect ask("ann", "PICTURE b y 10 100 12:00:00") == "ERR exists b"
    expect picture_row("bob", "b") == as_sold
    tell("ann", ["COMMIT"])

    restart_both_at("09:00:00")
    expect picture_row("bob", "b")
      == "09:30:23 picture b from=09:30:23 to=09:30:33 target=y seller=bob bytes=100 due=12:00:00 "
        + "arrives=09:50:20 quoted=09:30:20 charge=40823 captured=100 delivered=0 aboard=100"
  })
}

test "a picture moves back as far as its not-before, which survives a restart" {
  with_two_sold(() => {
    restart_both_at("09:00:00")
    tell("ann", ["BEGIN", "TARGET x1 09:29:00 09:30:05 x 0", "TARGET y1 09:29:00 09:30:24 y 10"])
    expect ask("ann", "REFIT")
      == "OK 2 / a ann 09:30:00 09:29:55 09:50:10 / b bob 09:30:20 10:30:00 11:00:10"
    tell("ann", ["UNDO PICTURE b", "TARGET y1 09:29:00 09:30:25 y 10"])
    expect ask("ann", "REFIT") == "OK 1 / b bob 09:30:20 09:30:15 09:50:20"
  })
}

test "a new roll is listed as a move, and the earlier of two starts is taken" {
  with_two_sold(() => {
    tell("ann", ["TARGET x1 09:30:00 09:31:00 x 5"])
    expect ask("ann", "REFIT") == "OK 1 / a ann 09:30:00 09:30:00 09:50:10"
    expect not picture_row("ann", "a").contains("quoted")
    tell("ann", ["TARGET x1 09:31:00 09:32:00 x 0", "TARGET x0 09:28:00 09:29:10 x 0"])
    expect ask("ann", "REFIT") == "OK 1 / a ann 09:30:00 09:29:00 09:50:10"
  })
}

test "a refit waits for the battery, but can't mend a fault that no picture causes" {
  with_two_sold(() => {
    tell("ann", ["CHARGE 19999"])
    expect ask("ann", "REFIT") == "ERR battery 09:00:00"
    tell("ann", ["CHARGE 20000"])
    expect ask("ann", "REFIT") == "OK 1 / b bob 09:30:20 10:30:00 11:00:10"
    tell("ann", ["COMMIT"])
  })
}

test "a refit drops a contact only if no picture is stuck" {
  with_two_sold(() => {
    sell("bob", "PICTURE d y 10 900 12:00:00 10:00:00")
    expect ask("ann", "DROP CONTACT c1") == "ERR storage 10:30:01"
    expect ask("ann", "REFIT c1") == "ERR stuck 1 / d bob no-fit storage 10:30:01"
    tell("ann", ["CHECK", "TARGET y3 11:02:00 11:03:00 y 0"])
    expect ask("ann", "REFIT c1") == "OK 1 / d bob 10:30:00 11:02:00 11:03:40"
    expect ask("ann", "REFIT c1") == "ERR missing c1"
    tell("ann", ["COMMIT"])
  })
}

test "every stuck picture is listed, and the refit works once their seller has dropped them" {
  with_two_sold(() => {
    for name in ["e", "d"] { sell("bob", "PICTURE {name} y 10 100 10:00:00") }
    expect ask("ann", "REFIT c1") == "ERR stuck 2 / e bob no-fit late e / d bob no-fit late d"
    tell("bob", ["BEGIN", "DROP PICTURE e", "DROP PICTURE d", "COMMIT"])
    expect ask("ann", "REFIT c1") == "OK 0"
    tell("ann", ["COMMIT"])
    expect picture_row("bob", "a").contains(" arrives=11:00:10 charge=")
    expect picture_row("bob", "b").contains(" arrives=11:00:20 charge=")
  })
}

test "a move conflicts with its seller's drop, whichever is committed first" {
  first = each("ann", "bob", "either")
  with_two_sold(() => {
    refit_three_seconds_later("ann")
    tell("bob", ["BEGIN", "DROP PICTURE b"])
    if first == "either" {
      expect commit_together() == ["ERR conflict b", "OK"]
    } else {
      tell(first, ["COMMIT"])
      second = if first == "ann" { "bob" } else { "ann" }
      for request in ["COMMIT", "REFIT"] { expect ask(second, request) == "ERR conflict b" }
      tell(second, ["UNDO PICTURE b", "COMMIT"])
    }
  })
}

test "a picture that has begun stays, and one that moves needs ten minutes' notice" {
  with_two_sold(() => {
    restart_both_at("09:30:05")
    expect ask("ann", "REFIT") == "ERR no-draft"
    tell("ann", ["BEGIN"])
    expect ask("ann", "REFIT") == "OK 0"
    tell("ann", ["TARGET y1 09:30:23 09:31:23 y 10"])
    expect ask("ann", "REFIT") == "OK 1 / b bob 09:30:20 10:30:00 11:00:10"
    tell("ann", ["DROP TARGET x1"])
    expect ask("ann", "REFIT") == "ERR unseen a"
  })
}

test "a refit that leaves one picture stuck doesn't move the others" {
  with_two_sold(() => {
    tell("ann", ["TARGET x1 09:30:03 09:31:03 x 0", "DROP TARGET y1", "DROP TARGET y2"])
    expect ask("ann", "REFIT c1") == "ERR stuck 1 / b bob no-fit window"
    expect ask("ann", "UNDO PICTURE a") == "ERR missing a"
    expect ask("ann", "UNDO CONTACT c1") == "ERR missing c1"
  })
}

test "the quote is PICTURE's own however often it moves, and isn't shown once it's back" {
  with_two_sold(() => {
    expect ask("ann", "PICTURE c y 10 100 12:00:00 10:00:00") == "OK 10:30:00 11:00:10"
    for (window, shown) in [
      ("10:30:05 10:31:00", "quoted=10:30:00"),
      ("10:20:00 10:21:00", "quoted=10:30:00"),
      ("10:30:00 10:31:00", "charge="),
    ] {
      tell("ann", ["TARGET y2 {window} y 20"])
      expect ask("ann", "REFIT").starts_with("OK 1 / c ann ")
      tell("ann", ["COMMIT", "BEGIN"])
      expect picture_row("bob", "c").contains(" arrives=11:00:10 {shown}")
    }
  })
}

test "a move comes too late once the picture has begun where it was" {
  with_two_sold(is_clock_stopped: false, () => {
    tell("ann", ["TARGET x1 10:40:00 10:41:00 x 0"])
    expect ask("ann", "REFIT") == "OK 1 / a ann 09:30:00 10:40:00 11:00:10"
    wait(35m)
    for request in ["CHECK", "COMMIT", "REFIT", "DROP PICTURE a"] {
      expect (request, ask("ann", request)) == (request, "ERR past a")
    }

    tell("ann", ["UNDO PICTURE a", "COMMIT"])
  })
}

test "of two sellers who order the same time, a refit moves the one who hasn't committed" {
  with_three_sold(() => {
    expect ask("ann", "PICTURE d y 50 100 12:00:00 10:00:00") == "OK 10:30:00 11:00:10"
    expect ask("bob", "PICTURE f y 50 100 12:00:00 10:00:00") == "OK 10:30:00 11:00:10"
    tell("bob", ["COMMIT"])
    expect ask("ann", "COMMIT") == "ERR turn f d"
    expect ask("ann", "REFIT") == "ERR stuck 1 / d ann no-fit turn"
    tell("ann", ["TARGET y3 10:50:00 10:51:00 y 20"])
    expect ask("ann", "REFIT") == "OK 1 / d ann 10:30:00 10:50:00 11:00:20"
    tell("ann", ["COMMIT"])
  })
}

test "a picture that's moved or given a due time is still sold, and one that's ordered again isn't" {
  is_ordered_again = each(false, true)
  with_two_sold(() => {
    refit_three_seconds_later("ann")
    tell("ann", ["DUE a 11:30:00"])
    if is_ordered_again {
      tell("ann", ["DROP PICTURE a", "UNDO PICTURE b", "UNDO TARGET x1"])
      expect ask("ann", "PICTURE a x 10 100 12:00:00") == "OK 09:30:00 09:50:10"
    }

    tell("ann", ["DROP TARGET x1", "DROP TARGET y1", "DROP TARGET y2"])
    (a, b) = ("a ann no-fit window", "b bob no-fit window")
    expect ask("ann", "REFIT")
      == if is_ordered_again { "ERR stuck 2 / {b} / {a}" } else { "ERR stuck 2 / {a} / {b}" }

    tell("ann", ["UNDO PICTURE a"])
    expect ask("ann", "REFIT") == "ERR stuck 2 / {a} / {b}"
  })
}

// ## DUE

fn refit_all_three(connection: Str) {
  tell(connection, ["TARGET x1 09:30:03 09:31:03 x 0"])
  expect ask(connection, "REFIT").starts_with("OK 3 / ")
}

test "a new due time is private until it's committed, and then survives a restart" {
  with_three_sold(() => {
    tell("bob", ["DUE e 11:30:00"])
    expect picture_row("ann", "e").contains(" due=10:00:00 ")
    tell("bob", ["COMMIT"])

    restart_both_at("09:00:00")
    expect picture_row("bob", "e")
      == "09:30:30 picture e from=09:30:30 to=09:30:40 target=y seller=bob bytes=100 due=11:30:00 "
        + "arrives=09:50:30 charge=39830 captured=200 delivered=0 aboard=200"
  })
}

test "once a stuck picture's seller has committed a later due time, the refit works" {
  with_three_sold(() => {
    expect ask("ann", "REFIT c1") == "ERR stuck 1 / e bob no-fit late e"
    tell("bob", ["DUE e 11:00:30", "COMMIT"])
    expect ask("ann", "REFIT c1") == "OK 0"
    tell("ann", ["COMMIT"])
  })
}

test "a due time can mend a draft's fault, and can be undone" {
  with_three_sold(() => {
    tell("bob", ["CONTACT c1 09:59:35 10:05:00 10"])
    expect ask("bob", "CHECK") == "ERR late e"
    tell("bob", ["DUE e 10:00:05", "CHECK", "UNDO PICTURE e"])
    expect ask("bob", "CHECK") == "ERR late e"
  })
}

test "a due time that can't be met is taken, but can't be committed" {
  due = each("09:50:29", "09:30:00", "08:00:00")
  with_three_sold(() => {
    tell("bob", ["DUE e {due}"])
    for request in ["CHECK", "COMMIT"] { expect ask("bob", request) == "ERR late e" }
    expect ask("bob", "REFIT").starts_with("ERR stuck 1 / e bob no-fit ")
    tell("bob", ["DUE e 09:50:30", "COMMIT"])
  })
}

test "a refit goes by the new due time, and a moved picture keeps its quote through another" {
  with_three_sold(() => {
    tell("bob", ["TARGET y1 09:30:00 09:30:35 y 10"])
    expect ask("bob", "REFIT") == "ERR stuck 1 / e bob no-fit turn"
    tell("bob", ["DUE e 12:00:00"])
    expect ask("bob", "REFIT") == "OK 1 / e bob 09:30:30 10:30:00 11:00:10"
    tell("bob", ["DUE e 11:30:00", "COMMIT"])
    expect picture_row("bob", "e").contains(" due=11:30:00 arrives=11:00:10 quoted=09:30:30 ")
  })
}

test "a move doesn't undo a due time that was committed after it was made" {
  with_three_sold(() => {
    refit_all_three("ann")
    tell("bob", ["DUE e 11:30:00", "COMMIT"])
    expect ask("ann", "COMMIT") == "ERR conflict e"
    tell("ann", ["UNDO PICTURE e"])
    expect ask("ann", "REFIT") == "OK 1 / e bob 09:30:30 09:30:33 09:50:30"
    tell("ann", ["COMMIT"])
    expect picture_row("bob", "e").contains(" due=11:30:00 arrives=09:50:30 quoted=09:30:30 ")
  })
}

test "a due time doesn't undo a move, even if it's the same time or is given again" {
  due = each("10:00:00", "11:30:00")
  with_three_sold(() => {
    tell("bob", ["DUE e {due}"])
    refit_all_three("ann")
    tell("ann", ["COMMIT"])
    tell("bob", ["DUE e {due}"])
    expect ask("bob", "COMMIT") == "ERR conflict e"
    tell("bob", ["UNDO PICTURE e", "DUE e {due}", "COMMIT"])
    expect picture_row("ann", "e").contains(" due={due} arrives=09:50:30 quoted=09:30:30 ")
  })
}

test "DUE needs a draft, and works on a picture that it has added but not one that it has dropped" {
  with_three_sold(() => {
    tell("bob", ["ROLLBACK"])
    expect ask("bob", "DUE e 11:30:00") == "ERR no-draft"
    tell("bob", ["BEGIN"])
    expect ask("bob", "DUE e soon") == "ERR bad due"
    expect ask("bob", "DUE f 13:00:00") == "ERR missing f"
    expect ask("bob", "PICTURE f y 10 100 11:30:00 10:00:00") == "OK 10:30:00 11:00:10"
    tell("bob", ["DUE f 13:00:00", "DROP PICTURE e"])
    expect ask("bob", "DUE e 11:30:00") == "ERR missing e"
    tell("bob", ["COMMIT"])
    expect picture_row("bob", "f").contains(" due=13:00:00 arrives=11:00:10 charge=")
  })
}

test "only its seller can change a picture's due time, even after moving it" {
  with_three_sold(() => {
    expect ask("ann", "DUE e 11:30:00") == "ERR not-yours e"
    refit_all_three("ann")
    expect ask("ann", "DUE e 11:30:00") == "ERR not-yours e"
    tell("ann", ["COMMIT"])
    expect picture_row("bob", "e").contains(" due=10:00:00 ")
  })
}

test "a due time can change while its picture is partly sent, but not once it has arrived" {
  with_three_sold(() => {
    restart_both_at("09:50:25")
    tell("bob", ["BEGIN"])
    for name in ["a", "b"] {
      expect ask("bob", "DUE {name} 13:00:00") == "ERR missing {name}"
    }

    tell("bob", ["DUE e 09:55:00", "COMMIT"])
    expect picture_row("bob", "e")
      == "09:50:25 picture e from=09:30:30 to=09:30:40 target=y seller=bob bytes=100 due=09:55:00 "
        + "arrives=09:50:30 charge=40025 captured=300 delivered=250 aboard=50"
  })
}

test "a picture that has begun can get a new due time, and still can't be dropped or moved" {
  // The satellite is turning for b, taking it, holding it or sending it.
  now = each("09:30:15", "09:30:25", "09:40:00", "09:50:19")
  with_two_sold(() => {
    restart_both_at(now)
    tell("bob", ["BEGIN", "DUE b 09:50:19"])
    for request in ["CHECK", "REFIT"] { expect ask("bob", request) == "ERR late b" }
    tell("bob", ["DUE b 09:50:20"])
    expect ask("bob", "DROP PICTURE b") == "ERR past b"
    tell("bob", ["COMMIT"])
    expect picture_row("ann", "b").contains(" due=09:50:20 arrives=09:50:20 charge=")
  })
}

test "a due time can be committed after its picture has begun, but doesn't let a late move in" {
  with_three_sold(is_clock_stopped: false, () => {
    tell("bob", ["DUE e 11:30:00", "TARGET y1 09:30:00 09:30:35 y 10"])
    expect ask("bob", "REFIT") == "OK 1 / e bob 09:30:30 10:30:00 11:00:10"
    tell("ann", ["DUE a 11:30:00"])
    wait(35m)
    tell("ann", ["COMMIT"])
    expect picture_row("ann", "a").contains(" due=11:30:00 arrives=09:50:10 charge=")
    tell("bob", ["DUE e 11:45:00"])
    expect ask("bob", "COMMIT") == "ERR past e"
  })
}

test "a draft's due time neither brings back a picture that has arrived, nor passes to its namesake" {
  is_name_reused = each(false, true)
  with_three_sold(is_clock_stopped: false, () => {
    tell("bob", ["DUE e 11:30:00"])
    wait(55m)
    if is_name_reused {
      expect ask("ann", "PICTURE e y 10 100 12:00:00") == "OK 10:30:00 11:00:10"
      tell("ann", ["COMMIT"])
    }

    expect ask("bob", "DUE e 11:45:00") == "ERR missing e"
    for request in ["CHECK", "REFIT", "COMMIT"] { expect ask("bob", request) == "ERR conflict e" }
    tell("bob", ["UNDO PICTURE e", "COMMIT"])
    expect pictures_shown("ann") == if is_name_reused { ["e"] } else { [] }
  })
}

// ## TIMELINE and FETCH

test "a cursor shows the seller's own draft, and nobody else's" {
  with_windows(() => {
    expect ask("ann", "FETCH 1") == "ERR no-cursor"
    sell("ann", "PICTURE a oslo 10 100 11:00:00")
    tell("ann", ["BEGIN"])
    expect ask("ann", "PICTURE b lima 10 100 11:00:00").starts_with("OK ")
    sign_in("ann again", "ann")
    expect pictures_shown("ann") == ["a", "b"]
    expect pictures_shown("bob") == ["a"]
    expect pictures_shown("ann again") == ["a"]

    expect ask("ann", "TIMELINE 09:50:11") == "OK 6"
    expect ask("ann", "FETCH 1")
      == "OK 1 5 / 09:50:20 arrival b charge=100000 captured=200 delivered=200 aboard=0"
  })
}

test "an open cursor isn't changed by a commit, and a refused one shows nothing" {
  with_windows(() => {
    sell("ann", "PICTURE a oslo 10 100 11:00:00")
    open_timeline("bob")
    sell("ann", "PICTURE b lima 10 100 11:00:00")
    expect pictures_left("bob") == ["a"]

    tell("bob", ["BEGIN", "DROP TARGET lima-1"])
    expect ask("bob", "TIMELINE") == "ERR unseen b"
    expect ask("bob", "FETCH 1") == "ERR no-cursor"
  })
}

test "a malformed TIMELINE leaves the cursor open" {
  with_two_sold(() => {
    expect ask("ann", "TIMELINE 11:05:00") == "OK 3"
    expect ask("ann", "TIMELINE soon") == "ERR bad from"
    expect ask("ann", "FETCH 1")
      == "OK 1 2 / 11:05:00 contact-end c2 charge=45500 captured=200 delivered=200 aboard=0"
  })
}

// ## The margin

const next_day = "SUN s2 10:35:00 11:35:00 60"

test "a margin that's left out stays as the draft has it, or else as committed" {
  with_lean_day(() => {
    tell("ann", ["BEGIN"])
    expect ask("ann", "SATELLITE {lean_figures} margin=-1") == "ERR bad margin"
    tell("ann", ["SATELLITE {lean_figures} margin=23600", "SATELLITE {lean_figures}", "COMMIT"])

    roomier = lean_figures.replace("storage=1000", "storage=2000")
    tell("bob", ["BEGIN", "SATELLITE {roomier}", "COMMIT"])
    expect ask("ann", "SATELLITE") == "OK {roomier} margin=23600"

    tell("bob", ["BEGIN", "SATELLITE {roomier} margin=0", "SATELLITE {roomier}"])
    expect ask("bob", "SATELLITE") == "OK {roomier} margin=0"
  })
}

test "the margin conflicts and is undone along with the other figures" {
  with_lean_day(() => {
    tell("ann", ["BEGIN", "SATELLITE {lean_figures} margin=5"])
    tell("bob", ["BEGIN", "SATELLITE {lean_figures} margin=22000", "COMMIT"])
    tell("ann", ["SATELLITE {lean_figures}"])
    expect ask("ann", "COMMIT") == "ERR conflict satellite"
    tell("ann", ["UNDO SATELLITE", "SATELLITE {lean_figures}", "COMMIT"])
    expect ask("bob", "SATELLITE") == "OK {lean_figures} margin=22000"
  })
}

test "a day can be sold down to its margin and no further, and the next day then loads" {
  with_lean_day(() => {
    tell("ann", ["BEGIN"])
    expect ask("ann", "PICTURE p x 27 100 10:00:00") == "ERR no-fit margin 10:00:00"
    expect ask("ann", "PICTURE p x 26 100 10:00:00") == "OK 09:30:00 09:50:10"
    tell("ann", ["COMMIT"])
    expect ask("ann", "TIMELINE / FETCH 1000").contains(" horizon - charge=41000 ")

    tell("ann", ["BEGIN", next_day, "COMMIT"])
    open_timeline("ann")
    expect fetch("ann").any(row => row.contains(" sun s2 ") and row.contains(" charge=20000 "))
  })
}

test "dropping the later sunlight doesn't let in a picture that the night can't spare" {
  with_lean_day(() => {
    tell("ann", ["BEGIN", next_day, "COMMIT", "BEGIN"])
    expect ask("ann", "PICTURE p x 27 100 10:00:00") == "ERR no-fit battery 10:34:51"
    tell("ann", ["DROP SUN s2"])
    expect ask("ann", "PICTURE p x 27 100 10:00:00") == "ERR no-fit margin 10:00:00"
  })
}

test "two drafts that each leave the margin can't use it up together" {
  are_together = each(false, true)
  with_lean_day(() => {
    for seller in ["ann", "bob"] { tell(seller, ["BEGIN"]) }
    expect ask("ann", "PICTURE a x 14 100 10:00:00") == "OK 09:30:00 09:50:10"
    expect ask("bob", "PICTURE b x 14 100 10:00:00 09:31:00") == "OK 09:31:00 09:50:10"

    short = "ERR margin 10:00:00"
    if are_together {
      expect commit_together() == [short, "OK"]
    } else {
      tell("ann", ["COMMIT"])
      for request in ["CHECK", "COMMIT", "TIMELINE"] { expect ask("bob", request) == short }
    }
  })
}

test "a margin can't be raised above what the plan ends with" {
  with_lean_day(() => {
    tell("ann", ["BEGIN", "SATELLITE {lean_figures} margin=23601"])
    expect ask("ann", "COMMIT") == "ERR margin 10:00:00"
    tell("ann", ["SATELLITE {lean_figures} margin=23600", "SATELLITE {lean_figures}", "COMMIT"])
  })
}

test "before the horizon only the reserve applies, and its fault comes first" {
  with_lean_day(() => {
    tell("ann", ["BEGIN", "CHARGE 19999"])
    expect ask("ann", "CHECK") == "ERR battery 09:00:00"
    tell("ann", ["CHARGE 37399"])
    expect ask("ann", "CHECK") == "ERR margin 10:00:00"
    tell("ann", ["CHARGE 37400", "CHECK"])
  })
}

// ## Data that earlier releases saved

test "a folder that was saved without a margin opens with the same timeline, and a margin of 0" {
  with_old_folder(() => {
    expect ask("ann", "SATELLITE") == "OK {lean_figures} margin=0"
    expect ask("ann", "TIMELINE") == "OK 10"
    expect ask("ann", "FETCH 10").replace(" / ", "\n") == """
      OK 10 0
      09:00:00 now - charge=40000 captured=0 delivered=0 aboard=0
      09:00:00 sun s1 from=09:00:00 to=10:00:00 watts=11 charge=40000 captured=0 delivered=0 aboard=0
      09:30:00 target v from=09:30:00 to=09:32:00 target=x roll=0 charge=41800 captured=0 delivered=0 aboard=0
      09:30:00 picture p from=09:30:00 to=09:30:27 target=x seller=ann bytes=100 due=10:00:00 arrives=09:50:10 charge=41800 captured=0 delivered=0 aboard=0
      09:30:27 picture-end p charge=39127 captured=100 delivered=0 aboard=100
      09:50:00 contact c from=09:50:00 to=09:55:00 rate=10 charge=40300 captured=100 delivered=0 aboard=100
      09:50:10 arrival p charge=40310 captured=100 delivered=100 aboard=0
      09:55:00 contact-end c charge=40600 captured=100 delivered=100 aboard=0
      10:00:00 sun-end s1 charge=40900 captured=100 delivered=100 aboard=0
      10:00:00 horizon - charge=40900 captured=100 delivered=100 aboard=0
      """

    tell("ann", ["BEGIN", "SATELLITE {lean_figures} margin=20900", "COMMIT"])
    start([])
    sign_in("later", "ann")
    expect ask("later", "SATELLITE") == "OK {lean_figures} margin=20900"
  })
}

test "in older data, a picture's start is both its not-before and its quote" {
  with_old_folder(() => {
    tell("ann", ["BEGIN", "TARGET v 09:29:00 09:30:26 x 0"])
    expect ask("ann", "REFIT") == "ERR stuck 1 / p ann no-fit window"
    tell("ann", ["TARGET w 09:40:00 09:41:00 x 0"])
    expect ask("ann", "REFIT") == "OK 1 / p ann 09:30:00 09:40:00 09:50:10"
    tell("ann", ["COMMIT"])

    start([])
    sign_in("later", "ann")
    expect picture_row("later", "p").contains(" quoted=09:30:00 ")
    tell("later", ["BEGIN", "DROP TARGET w", "TARGET v 09:29:00 09:30:27 x 0"])
    expect ask("later", "REFIT") == "OK 1 / p ann 09:40:00 09:30:00 09:50:10"
  })
}

test "in older data, a new due time leaves the start as the not-before and the quote" {
  with_old_folder(() => {
    tell("ann", ["BEGIN", "DUE p 13:00:00", "COMMIT"])
    tell("ann", ["BEGIN", "TARGET v 09:29:00 09:30:26 x 0"])
    expect ask("ann", "REFIT") == "ERR stuck 1 / p ann no-fit window"
    tell("ann", ["TARGET w 09:40:00 09:41:00 x 0"])
    expect ask("ann", "REFIT") == "OK 1 / p ann 09:30:00 09:40:00 09:50:10"
    expect picture_row("ann", "p").contains(" due=13:00:00 arrives=09:50:10 quoted=09:30:00 ")
  })
}

// ## A clock that's behind the plan

test "after a commit dated tomorrow, today's work is refused, and not thrown away" {
  with_server(() => {
    tomorrow = "2027-03-02T09:00:00Z"
    restart_at(tomorrow)
    sign_in("ahead", "ann")
    tell("ahead", ["BEGIN", "SATELLITE {figures}", "CHARGE 100000", "COMMIT"])

    restart_at(at("09:00:00"))
    sign_in("ann", "ann")
    sun = "SUN morning 09:00:00 10:00:00 60"
    for request in ["BEGIN", sun, "CHARGE 50000", "COMMIT"] {
      expect ask("ann", request) == "ERR clock {tomorrow}"
    }

    restart_at(tomorrow)
    sign_in("later", "ann")
    expect charge_shown("later") == 100_000
  })
}

test "the clock may be a minute behind the last commit, and no more" {
  with_server(is_clock_stopped: true, () => {
    sign_in("first", "ann")
    tell("first", ["BEGIN", "SATELLITE {figures}", "CHARGE 40000"])
    tell("first", ["SUN s1 09:00:00 10:00:00 11", "COMMIT"])

    // The second round shows that a commit at 08:59:00 doesn't let the clock go further back.
    for round in 0..2 {
      restart_at(at("08:58:59"))
      sign_in("early {round}", "ann")
      for request in ["BEGIN", "CHECK", "SATELLITE", "TIMELINE"] {
        expect ask("early {round}", request) == "ERR clock 09:00:00"
      }

      restart_at(at("08:59:00"))
      sign_in("close {round}", "ann")
      tell("close {round}", ["BEGIN", "COMMIT"])
      expect ask("close {round}", "TIMELINE / FETCH 1")
        == "OK 4 / OK 1 3 / 09:00:00 now - charge=40000 captured=0 delivered=0 aboard=0"
    }
  })
}

test "while the clock is behind, no request changes anything, and work goes on once it's right" {
  lag = each(2m, 1h, 24h * 400)
  with_windows(() => {
    // The plan is dated by this commit, which is made early in its second.
    tell("ann", ["BEGIN"])
    wait_for_next_second()
    wait(100ms)
    refusal = "ERR clock {short_time(Clock.now().seconds())}"
    tell("ann", ["COMMIT", "BEGIN"])
    expect ask("ann", "PICTURE a oslo 10 100 11:00:00").starts_with("OK ")
    open_timeline("ann")
    tell("bob", ["BEGIN", "DROP CONTACT first"])

    move_clock(-lag)
    sign_in("new", "bob")
    var requests: List<Text> = ["BEGIN", "CHECK", "COMMIT", "SATELLITE", "TIMELINE", "FETCH 1000"]
    requests.append(["DROP PICTURE a", "UNDO PICTURE a", "UNDO SATELLITE", "REFIT", "REFIT first"])
    requests.push("DUE a 11:30:00")
    for thing in Thing.all {
      requests.push(ledger.Action.put(thing, Version { seller: "ann", number: 1 }).request())
    }

    for request in requests {
      for connection in ["ann", "new"] {
        expect (request, ask(connection, request)) == (request, refusal)
      }
    }

    expect ask("ann", "CHARGE -1") == "ERR bad joules"
    expect ask("ann", "SATELITE") == "ERR unknown"
    expect ask("bob", "ROLLBACK") == "OK"
    expect ask("bob", "ROLLBACK") == "ERR no-draft"

    move_clock(lag)
    expect ask("new", "COMMIT") == "ERR no-draft"
    expect pictures_left("ann") == ["a"]
    expect pictures_shown("bob") == []
    tell("ann", ["COMMIT"])
    expect pictures_shown("bob") == ["a"]
    shown = ask("bob", "SATELLITE / TIMELINE / FETCH 1000")
    first = ledger.first_things()
    lines = shown.split_text(" / ").list()
    expect Thing.all.filter(it => not ledger.shows(lines, it, first.get(it))) == []
  })
}

// ## Many drafts at once

const desks = [("east", "ann"), ("west", "bob"), ("home", "ann")]  // connections and sellers

fn open_desks() -> List<Sheet> {
  desks.map(((connection, seller)) => {
    sign_in(connection, seller)
    tell(connection, ["BEGIN"])
    Sheet.new(seller)
  })
}

fn expect_to_see(connection: Str, sheet: Sheet, committed: Things) {
  conflicts = sheet.conflicts(committed)
  if not conflicts.is_empty() {
    expect conflicts.has(ask(connection, "TIMELINE"))
    return
  }

  shown = ask(connection, "SATELLITE / TIMELINE / FETCH 1000")
  lines = shown.split_text(" / ").list()
  expect Thing.all.filter(it => not ledger.shows(lines, it, sheet.get(committed, it))) == []
}

test "each seller sees what's committed and their own draft, and no commit undoes another" {
  set_time_limit(120s)
  var rng = random.new(u64(each(0..40)))
  with_windows(is_clock_stopped: true, () => {
    var committed = ledger.first_things(), sheets = open_desks()
    for number in 1..60 {
      desk = rng.below(desks.size)
      (connection, seller) = desks[desk]
      action = ledger.random_action(edit rng, Version { seller, number })
      refusals = sheets[desk].act(edit committed, action)
      reply = ask(connection, action.request())
      if refusals.is_empty() {
        expect reply.starts_with("OK")
        if action is :commit | :rollback { tell(connection, ["BEGIN"]) }
      } else {
        expect refusals.has(reply)
      }

      if rng.below(60) == 0 {
        power_loss()
        start([])
        for (name, _) in desks { close(name) }
        sheets = open_desks()
      }

      for i, sheet in sheets { expect_to_see(desks[i].0, sheet, committed) }
    }
  })
}

// Returns all that two connections are told, while a third may be editing a draft that it never
// commits. All three use the same names, times and storage.
fn replies_beside(seed: u64, has_secret: Bool) -> List<Text> {
  var replies = List<Text>(), rng = random.new(seed)
  with_windows(is_clock_stopped: true, () => {
    _ = open_desks()
    for number in 1..30 {
      secret = ledger.random_action(edit rng, Version { seller: "ann", number: 30 + number })
      if has_secret and secret is not :commit {
        _ = ask(desks[0].0, "{secret.request()} / BEGIN / CHECK / TIMELINE")
      }

      (connection, seller) = desks[1 + rng.below(2)]
      request = ledger.random_action(edit rng, Version { seller, number }).request()
      looks = "FETCH 1 / CHECK / SATELLITE / TIMELINE / FETCH 1000"
      replies.push(ask(connection, "{request} / {looks} / BEGIN"))
    }
  })

  replies
}

test "no reply, count or refusal depends on someone else's draft" {
  set_time_limit(120s)
  seed = u64(each(0..10))
  expect replies_beside(seed, has_secret: true) == replies_beside(seed, has_secret: false)
}
