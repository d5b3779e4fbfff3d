import test_tabs { css, open_tab }
import ./manifest_text
import ./page_helpers { called_names, check_in, paste_manifest, start_move }

fn manifest_of(rows: Str) -> Manifest {
  :usable(manifest) =
    manifest_text.parse("tag,name,rack,slot,needs\n{rows}", 4) else panic("it was refused")
  manifest
}

// Corrects a move in which web has been parked and dns has gone inside.
fn corrected_to(rows: Str) -> Correction {
  var move = Move(manifest_of("1,dns,A,1\n2,disk,A,2\n3,web,A,3,disk"))
  for ending in ["3", "1"] { _ = move.act_on_tag(:check_in, ending, Clock.now()) }
  correct(move, manifest_of(rows))
}

test "machines that haven't gone inside can be added, retagged and given other slots" {
  :carried_over(move) = corrected_to("4,new,B,1\n22,disk,A,2\n3,web,C,9,disk;new\n1,dns,A,1")
    else panic("nothing conflicts")
  expect move.dock().places == [:truck, :truck, :cart(1), :inside]
}

test "a correction can't change where a machine has gone" {
  expect corrected_to("2,disk,A,2\n3,web,A,3,disk") == :conflict("dns")
  expect corrected_to("1,dns,A,9\n2,disk,A,2\n3,web,A,3,disk") == :conflict("dns")
  expect corrected_to("1,dns,A,1,disk\n2,disk,A,2\n3,web,A,3,disk") == :conflict("dns")
  expect corrected_to("1,dns,A,1\n2,disk,A,2\n3,web,A,3") == :conflict("web")
}

test "a box that nobody listed is added without losing the day's work" with test_tabs {
  tab = open_tab("/")
  start_move(tab, "1,disk,A,1\n2,web,A,2,disk")
  check_in(tab, ["2"])
  paste_manifest(tab, "1,disk,A,1")
  expect tab.is_disabled("Correct this move")
  expect tab.has_text(css(".verdict"), "where web has gone")
  tab.type("Machines", "tag,name,rack,slot,needs\n3,extra,B,1\n1,disk,A,1\n2,web,A,2,disk")
  tab.click("Correct this move")
  check_in(tab, ["3", "1"])
  expect called_names(tab) == ["web"]
  expect tab.texts(css(".rack .box")) == ["1 disk", "1 extra"]
}
