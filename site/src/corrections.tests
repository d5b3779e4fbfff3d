import test_tabs { BrowserTab, css, open_tab }
import ./dock { Action }
import ./helpers { BelowFour, manifest_of, two_name_servers }
import ./manifest_text
import ./page_helpers {
  act_on, called_names, check_in, headline, open_small_move, paste_manifest, sign, start_move,
}
import ./report { Line }

// Corrects a move in which web has been parked and dns has gone inside.
fn corrected_to(rows: Str) -> Correction {
  var move = Move(manifest_of("1,dns,A,1\n2,disk,A,2\n3,web,A,3,disk"))
  for ending in ["3", "1"] { _ = move.act_on_tag(:check_in, ending, Clock.now()) }
  correct(move, manifest_of(rows))
}

// Corrects a move in which disk is lost, dns was set aside from its rack, and web from its cart.
fn written_off_and_corrected_to(rows: Str) -> Correction {
  var move = Move(manifest_of("1,dns,A,1\n2,disk,A,2\n3,web,A,3,disk"))
  for ending in ["3", "1"] { _ = move.act_on_tag(:check_in, ending, Clock.now()) }
  for ending in ["1", "2", "3"] { _ = move.act_on_tag(:write_off, ending, Clock.now()) }
  correct(move, manifest_of(rows))
}

const morning_rows = "1,dns,A,1\n2,disk,A,2\n3,web,A,3,disk\n4,mail,A,4,disk\n5,wiki,A,5,disk"

// The same machines and one more, in an order that gives each of them another id.
const shuffled_rows =
  "6,new,B,1\n1,dns,A,1\n2,disk,A,2\n5,wiki,A,5,disk\n3,web,A,3,disk\n4,mail,A,4,disk"

// Leaves dns running and scuffed, disk and web inside, and mail, dented, waiting ahead of wiki.
fn morning() -> Move {
  var move = Move(manifest_of(morning_rows)), now = Clock.now()
  for (action, ending) in [
    (Action.check_in, "4"),
    (Action.record_damage, "4"),
    (Action.check_in, "3"),
    (Action.check_in, "1"),
    (Action.check_in, "5"),
    (Action.mark_running, "1"),
    (Action.record_damage, "1"),
    (Action.record_damage, "4"),
    (Action.check_in, "2"),
    (Action.send_in, "3"),
  ] {
    now = now + 1m
    expect move.act_on_tag(action, ending, now) is :done(_, _)
  }

  move
}

fn shuffled(move: Move) -> Move {
  :carried_over(corrected) = correct(move, manifest_of(shuffled_rows)) else panic("it was refused")
  corrected
}

fn waiting_names(move: Move) -> List<Text> {
  move.dock().waiting().map(id => move.manifest.machines[id].name)
}

// The report has each machine's place, whether it's running, its damage and its times.
fn received(move: Move) -> List<Line> { report.lines(move).filter(line => not line.is_missing()) }

// What a correction keeps.

test "machines that haven't gone inside can be added, retagged and given other slots" {
  :carried_over(move) = corrected_to("4,new,B,1\n22,disk,A,2\n3,web,C,9,disk;new\n1,dns,A,1")
    else panic("nothing conflicts")
  expect move.dock().places == [:truck, :truck, :cart(1), :inside]
}

test "a machine is known by its tag, even if it's renamed and the tag is punctuated differently" {
  :carried_over(move) =
    corrected_to("2,disk,A,2\n3,dns,A,3,disk\n#1,web,A,1") else panic("nothing conflicts")
  expect move.dock().places == [:truck, :cart(1), :inside]
}

test "a parked machine stays on its cart when its need is dropped, with or without that box" {
  :carried_over(move) =
    corrected_to("1,dns,A,1\n3,web,A,3{each("", "\n2,disk,A,2")}") else panic("nothing conflicts")
  expect move.dock().places[..2] == [:inside, :cart(1)] and move.dock().called() == [1]
}

test "a correction keeps damage, running, times and the waiting order, however much is undone" {
  var original = morning()
  var corrected = shuffled(original)
  expect waiting_names(corrected) == ["mail", "wiki"]
  expect received(corrected)
      .map(line => "{line.name}: {line.row().place}, {line.condition?.name else ""}")
    == [
      "dns: Rack A slot 1 (running), scuffed",
      "disk: Rack A slot 2, unharmed",
      "web: Rack A slot 3, unharmed",
      "mail: Cart 1, dented",
      "wiki: Cart 1, unharmed",
    ]

  while not original.log.is_empty() {
    expect received(corrected) == received(original)
    expect waiting_names(corrected) == waiting_names(original)
    _ = original.undo()
    expect corrected.undo() is :undone(_, _)
  }

  expect corrected.undo() == :nothing_to_undo
}

test "a correction keeps every write-off, and can move a machine that was never in its rack" {
  :carried_over(move) =
    written_off_and_corrected_to("2,disk,B,2\n3,web,B,3\n1,dns,A,1") else panic("nothing conflicts")
  expect move.dock().places == [:lost, :set_aside(1), :set_aside(none)]
}

// What it refuses.

test "a correction can't change where a machine has gone" {
  expect corrected_to("2,disk,A,2\n3,web,A,3,disk") == :conflict("dns")
  expect corrected_to("1,dns,A,9\n2,disk,A,2\n3,web,A,3,disk") == :conflict("dns")
  expect corrected_to("1,dns,A,1,disk\n2,disk,A,2\n3,web,A,3,disk") == :conflict("dns")
  expect corrected_to("1,dns,A,1\n2,disk,A,2") == :conflict("web")
}

test "a correction can't leave out a written-off machine, or move one that was in its rack" {
  expect written_off_and_corrected_to("1,dns,A,1\n3,web,A,3") == :conflict("disk")
  expect written_off_and_corrected_to("1,dns,A,1\n2,disk,A,2") == :conflict("web")
  expect written_off_and_corrected_to("1,dns,{each("A,9", "B,1")}\n2,disk,A,2\n3,web,A,3")
    == :conflict("dns")
}

test "a correction can't give a need to a machine that was sent in without it" {
  rows = morning_rows.replace("web,A,3,disk", "web,A,3,disk;new") + "\n6,new,B,1"
  expect correct(morning(), manifest_of(rows)) == :conflict("web")
}

test "a correction can't drop the choice that let a machine be put back" {
  rows = "1,dns-1,A,1\n2,dns-2,A,2\n3,mail,A,3,dns-1"
  var move = Move(manifest_of("{rows}|dns-2"))
  for ending in ["1", "2", "3"] { _ = move.act_on_tag(:check_in, ending, Clock.now()) }
  for ending in ["3", "1"] { _ = move.act_on_tag(:write_off, ending, Clock.now()) }
  expect correct(move, manifest_of(rows)) is :carried_over(_)
  _ = move.act_on_tag(:put_back, "3", Clock.now())
  expect correct(move, manifest_of(rows)) == :conflict("mail")
}

test "the size of a cart can change, unless a machine would have been on another cart" {
  expect correct(morning(), manifest_of(morning_rows, cart_size: 3)) is :carried_over(_)
  expect correct(morning(), manifest_of(morning_rows, cart_size: 2)) == :conflict("wiki")
}

test "the size of a cart can't change if a machine would have been put back on another" {
  var move = Move(manifest_of(morning_rows, cart_size: 3))
  for (action, ending) in [
    (Action.check_in, "3"),
    (Action.write_off, "3"),
    (Action.check_in, "4"),
    (Action.check_in, "5"),
    (Action.put_back, "3"),
  ] {
    expect move.act_on_tag(action, ending, Clock.now()) is :done(_, _)
  }

  expect correct(move, manifest_of(morning_rows, cart_size: 4)) is :carried_over(_)
  expect correct(move, manifest_of(morning_rows, cart_size: 2)) == :conflict("web")
}

// Corrections that are made on the page.

test "a box that nobody listed is added without losing the day's work" with test_tabs {
  tab = open_tab("/")
  start_move(tab, "1,disk,A,1\n2,web,A,2,disk")
  check_in(tab, ["2"])
  paste_manifest(tab, "1,disk,A,1")
  expect tab.is_disabled("Correct this move")
  expect tab.has_text(css(".verdict"), "where web has gone")
  tab.type("Machines", "tag,name,rack,slot,needs\n3,extra,B,1\n1,disk,A,1\n2,web,A,2,disk")
  tab.click("Correct this move")
  check_in(tab, ["3", "1"])
  expect called_names(tab) == ["web"]
  expect tab.texts(css(".rack .box")) == ["1 disk 1", "1 extra 3"]
}

fn expect_mail_and_db_called(tab: BrowserTab) {
  expect tab.count(css(".rack .box")) == 0
  expect tab.texts(css(".cart h3, .cart .label")) == ["Cart 1", "mail", "web", "Cart 2", "db"]
  expect tab.texts(css(".called li")) == ["mail 4 Cart 1", "db 2 Cart 2"]
}

test "dropping a need calls the machines that were parked for it" with test_tabs {
  tab = open_tab("/")
  paste_manifest(tab, "1,san,A,1,,\n2,db,A,2,san,\n3,web,A,3,db,\n4,mail,A,4,san,")
  tab.type("Machines to a cart", "2")
  tab.press("enter")
  check_in(tab, ["4", "3", "2"])
  paste_manifest(tab, "1,san,A,1,,\n2,db,A,2,,\n3,web,A,3,db,\n4,mail,A,4,,")
  tab.click("Correct this move")
  expect_mail_and_db_called(tab)
  tab.reload()
  expect_mail_and_db_called(tab)

  for name in ["mail", "db", "web"] {
    tab.press("right")
    expect tab.texts(css(".tone-go .subject strong")) == [name]
  }

  tab.press("f4")
  expect tab.has_text(css("dialog tr", showing: "san"), "Not received")
  tab.press("escape")

  for _ in 0..3 { tab.press("left") }
  expect_mail_and_db_called(tab)
  tab.press("left")
  expect tab.texts(css(".truck li")) == ["1", "2"]
  check_in(tab, ["2"])
  expect headline(tab) == "Rack A Slot 2"
}

test "a parked machine's need can be changed to one that's already inside" with test_tabs {
  tab = open_tab("/")
  check_in(tab, ["207", "945", "433"])
  text = manifest_text.sample_text.replace("ldap,B,30,dns-1", "ldap,B,30,dns-2")
  tab.press("f2")
  tab.paste("Machines", text)
  tab.click("Correct this move")
  expect tab.texts(css(".called li")) == ["ldap DC-19433 Cart 1"]

  saved = tab.stored(:unsent, "move")
  tab.press("f2")
  tab.paste("Machines", text.replace("dns-2,A,34,switch-1", "dns-2,A,34,firewall"))
  expect tab.is_disabled("Correct this move")
  expect tab.has_text(css(".verdict"), "where dns-2 has gone")
  tab.click("Close")
  expect called_names(tab) == ["ldap"] and tab.stored(:unsent, "move") == saved
}

test "after a correction and a reload, undo puts a machine back where it stood" with test_tabs {
  tab = open_tab("/")
  start_move(tab, morning_rows)
  check_in(tab, ["4", "3", "5", "2"])
  act_on(tab, ["3"], "right")
  paste_manifest(tab, shuffled_rows)
  tab.click("Correct this move")
  expect called_names(tab) == ["mail", "wiki"]
  tab.reload()
  tab.press("left")
  expect called_names(tab) == ["mail", "web", "wiki"]
}

test "a correction keeps a put-back, with its cart and its turn" with test_tabs {
  tab = open_small_move()
  check_in(tab, ["16", "14"])
  act_on(tab, ["16"], "f9")
  check_in(tab, ["11"])
  act_on(tab, ["16"], "f10")
  paste_manifest(tab, two_name_servers.replace("san; dns-1 | dns-2", "dns-1"))
  tab.click("Correct this move")
  expect tab.texts(css(".called li")) == ["mail 16 Cart 1", "db 14 Cart 1"]
  tab.press("left")
  expect called_names(tab) == ["db"] and tab.texts(css(".set-aside li")) == ["mail 16"]
}

test "nothing can leave mail inside with no name server, now or earlier" with test_tabs {
  tab = open_small_move()
  check_in(tab, ["11"])
  tab.press("up")
  check_in(tab, ["16"])
  act_on(tab, ["11"], "f9")
  expect sign(tab) == "Nothing changed | dns-1 11 | Still needed | mail is inside, and needs it."
  check_in(tab, ["12"])
  act_on(tab, ["11"], "f9")
  expect headline(tab) == "Set aside" and tab.is_visible("0 running")
  act_on(tab, ["12"], "f9")
  expect sign(tab) == "Nothing changed | dns-2 12 | Still needed | mail is inside, and needs it."

  for only in ["dns-1", "dns-2"] {
    paste_manifest(tab, two_name_servers.replace("dns-1|dns-2", only))
    expect tab.is_disabled("Correct this move")
    expect tab.has_text(css(".verdict"), "where mail has gone")
    tab.click("Close")
  }

  tab.press("left")
  expect tab.texts(css(".rack .is-running")) == ["1 dns-1 11 running"]
}

// Random corrections, checked against what had really happened.

// Each link is one of the machines m0 to m3, and the choices of a need that it has. The needs all
// point one way, so there's no circle.
data Wiring { links: List<(BelowFour, BelowFour, BelowFour?)>, points_up: Bool }

fn Wiring.needs_of(self, name: Str) -> List<List<Text>> {
  @links
    .filter(((from, _, _)) => "m{from}" == name)
    .map(
      ((from, first, second)) => [first, second else first]
        .filter(to => from != to and (to > from) == @points_up)
        .map(to => "m{to}")
    )
    .filter(choices => not choices.is_empty())
}

fn Wiring.manifest(self) -> Manifest {
  rows = List.filled_by(4, n => {
    "{n},m{n},A,{n},{@needs_of("m{n}").map(choices => choices.join("|")).join(";")}"
  })

  manifest_of(rows.join("\n"), cart_size: 2)
}

// What someone in the loading bay would see, by name.
data Scene { places: Map<Text, Place>, line: List<Text> }

fn scene_of(move: Move) -> Scene {
  dock = move.dock()
  places = Map.of(move.manifest.ids(), id => (move.manifest.machines[id].name, dock.places[id]))
  Scene { places, line: waiting_names(move) }
}

fn Scene.has_needs_of(self, name: Str, wiring: Wiring) -> Bool {
  wiring.needs_of(name).all(need => need.any(choice => @places[choice] == :inside))
}

fn Scene.respects(self, wiring: Wiring) -> Bool {
  @places.all((name, place) => place != :inside or @has_needs_of(name, wiring))
}

fn expect_scene(move: Move, scene: Scene, wiring: Wiring) {
  expect scene_of(move) == scene
  expect move.dock().called().map(id => move.manifest.machines[id].name)
    == scene.line.filter(name => scene.has_needs_of(name, wiring))
}

// Some machines are checked in, sent in or put back, one may be written off, the needs are
// corrected, and some steps are undone.
data Round { moved: List<BelowFour>, written_off: BelowFour?, wiring: Wiring, undos: BelowFour }

test "needs can be corrected unless one would ever have been unmet" (
  first: Wiring,
  rounds: [Round],
) {
  var wiring = copy first, move = Move(first.manifest())
  var scenes: List<Scene> = [scene_of(move)]
  for round in rounds {
    for tag in round.moved {
      action = match scene_of(move).places["m{tag}"] {
        :truck | :lost => Action.check_in
        :set_aside(_) => :put_back
        else => :send_in
      }

      if move.act_on_tag(action, "{tag}", Clock.now()) is :done(_, _) {
        scenes.push(scene_of(move))
      }
    }

    if round.written_off is some(tag)
        and move.act_on_tag(:write_off, "{tag}", Clock.now()) is :done(_, _) {
      scenes.push(scene_of(move))
    }

    correction = correct(move, round.wiring.manifest())
    expect (correction is :carried_over(_)) == scenes.all(scene => scene.respects(round.wiring))
    if correction is :carried_over(corrected) {
      move = copy corrected
      wiring = copy round.wiring
    }

    expect_scene(move, scenes[scenes.size - 1], wiring)
    for _ in 0..min(round.undos, move.log.size) {
      _ = move.undo()
      _ = scenes.pop()
      expect_scene(move, scenes[scenes.size - 1], wiring)
    }
  }

  for scene in reverse scenes {
    expect_scene(move, scene, wiring)
    _ = move.undo()
  }
}
