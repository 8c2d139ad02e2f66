// Building with the tools, and keeping the works and their Undo in the browser.
import random
import shading { vec2 }
import test_tabs { BrowserTab, css, wait }
import ./visits { click_at, drag, open_unseen, open_wide, remove_at, small }
import ./works { Piece }

with test_tabs

fn saved_pieces(tab: BrowserTab) -> Int {
  kept = json.decode<Saved>(tab.stored(:local, "works") else return -1)
  kept.reaches.get("brook")?.pieces.size else -1
}

test "the keys choose tools and undo, and what's built outlasts a reload" {
  set_time_limit(10m)
  tab = open_unseen()
  tab.press("3")
  click_at(tab, small.pixel_of(vec2(31, 9)))
  expect saved_pieces(tab) == 12
  tab.press("4")
  click_at(tab, small.pixel_of(vec2(5.3, 6)))
  expect saved_pieces(tab) == 10
  tab.press("ctrl+z")
  expect saved_pieces(tab) == 12
  tab.press("ctrl+shift+z")
  expect saved_pieces(tab) == 10

  tab.click("Clear")
  tab.reload()
  wait(500ms)
  expect tab.texts(css(".verdict")) == ["The way is blocked"]
  tab.click("Start over")
  expect saved_pieces(tab) == 11
}

test "Undo brings back what Show me replaced, after a look at another reach" {
  set_time_limit(10m)
  tab = open_unseen()
  tab.click("Boulder")
  click_at(tab, small.pixel_of(vec2(31, 9)))
  own = tab.stored(:local, "works")
  tab.click("Show me")
  tab.type("Reach", "Mill Bend")
  expect tab.is_disabled("Undo")
  tab.type("Reach", "Alder Brook")
  expect tab.is_enabled("Undo")
  tab.click("Undo")
  expect tab.stored(:local, "works") == own
}

fn saved_works(tab: BrowserTab, place: Reach) -> Works {
  kept = json.decode<Saved>(tab.stored(:local, "works") else return place.as_found())
  kept.reaches.get(place.name) else place.as_found()
}

test "whatever is done in whichever reaches, Undo leads back through all that each one has held" {
  set_time_limit(10m)
  tab = open_unseen()
  var rng = random.new(each(0..2)), versions = Reach.all.map(_ => List<Works>())
  for _ in 0..12 {
    place = Reach.all[rng.below(4)]
    tab.type("Reach", place.title)
    before = saved_works(tab, place)
    button = ["Show me", "Clear", "Start over", "Boulder"][rng.below(4)]
    tab.click(button)
    if button == "Boulder" {
      click_at(tab, small.pixel_of(vec2(6 + F32(rng.below(25)), 7)))
    }

    if saved_works(tab, place) != before { versions[Int(place)].push(before) }
  }

  for place in Reach.all {
    tab.type("Reach", place.title)
    for version in versions[Int(place)].reversed() {
      expect tab.is_enabled("Undo")
      tab.click("Undo")
      expect saved_works(tab, place) == version
    }

    expect tab.is_disabled("Undo")
  }
}

// A river that's paused is quicker to test.
fn arrive(tab: BrowserTab, place: Reach) {
  wait(200ms)
  tab.click("Pause")
  tab.type("Reach", place.title)
}

fn reload_in(tab: BrowserTab, place: Reach) {
  tab.reload()
  arrive(tab, place)
}

fn draw_weir(tab: BrowserTab, x: F32) {
  drag(tab, small.pixel_of(vec2(x, 3)), small.pixel_of(vec2(x, 11)))
}

test "two weirs that a button replaced come back by Undo after a reload, and so does Redo" {
  set_time_limit(10m)
  (button, replacement) =
    each(("Show me", Reach.chute.example()), ("Clear", Works {}), ("Start over", Works {}))
  tab = open_unseen()
  arrive(tab, :chute)
  draw_weir(tab, 12)
  one = saved_works(tab, :chute)
  draw_weir(tab, 20)
  two = saved_works(tab, :chute)
  expect one.pieces.size == 1 and two.pieces.size == 2
  tab.click(button)

  reload_in(tab, :chute)
  expect saved_works(tab, :chute) == replacement
  for version in [two, one, Works {}] {
    expect tab.is_enabled("Undo")
    tab.click("Undo")
    expect saved_works(tab, :chute) == version
  }

  expect tab.is_disabled("Undo")
  reload_in(tab, :chute)
  for version in [one, two] {
    tab.press("ctrl+shift+z")
    expect saved_works(tab, :chute) == version
  }
}

fn set_boulder(tab: BrowserTab, x: F32) {
  tab.press("3")
  click_at(tab, small.pixel_of(vec2(x, 7)))
}

test "after sixty boulders and a reload, there are fifty changes each way, in that reach alone" {
  set_time_limit(10m)
  tab = open_unseen()
  arrive(tab, :mill)
  for k in 0..60 { set_boulder(tab, 5 + F32(k) * 0.45) }
  (found, all) = (Reach.mill.as_found().pieces, saved_works(tab, :mill).pieces)
  expect all.size == found.size + 60

  reload_in(tab, :mill)
  for _ in 0..50 { tab.click("Undo") }
  expect saved_works(tab, :mill).pieces == all[..found.size + 10]
  reload_in(tab, :brook)
  expect tab.is_disabled("Undo")
  tab.type("Reach", "Mill Bend")
  for _ in 0..50 { tab.press("ctrl+shift+z") }
  expect saved_works(tab, :mill).pieces == all
}

// This is where one of Alder Brook's weirs runs into the bank.
fn shows_weir(tab: BrowserTab) -> Bool {
  visits.draw_frame(tab)
  color = visits.color_of(tab, vec2(23.85, 2.4))
  color.r > 130 and color.r > color.b + 20 and color.r > color.g
}

test "Undo and Redo in one tab take back and bring back what the other did" {
  set_time_limit(10m)
  (first, second) = (open_unseen(), open_unseen())
  set_boulder(first, 31)
  with_boulder = saved_works(first, :brook)
  second.click("Clear")
  expect saved_pieces(first) == 0 and not shows_weir(first)

  first.click("Undo")
  expect saved_works(first, :brook) == with_boulder and saved_pieces(first) == 12
  expect shows_weir(first) and shows_weir(second)
  second.click("Undo")
  expect saved_works(first, :brook) == Reach.brook.as_found()
  expect first.is_disabled("Undo") and second.is_disabled("Undo")
  first.press("ctrl+shift+z")
  expect saved_works(first, :brook) == with_boulder
}

// As it was saved before histories were.
const one_weir = `{"reaches":{"brook":{"pieces":[{"weir":[[{"x":9,"y":3},{"x":9,"y":12}],1.2]}]}}}`

test "works that were saved with no history open with nothing to undo, and then have their own" {
  set_time_limit(10m)
  tab = open_unseen()
  tab.store(:local, "works", one_weir)
  reload_in(tab, :brook)
  expect tab.is_disabled("Undo")
  set_boulder(tab, 31)
  expect saved_pieces(tab) == 2

  reload_in(tab, :brook)
  tab.click("Undo")
  expect saved_works(tab, :brook).pieces == [Piece.weir([vec2(9, 3), vec2(9, 12)], 1.2)]
  expect tab.is_disabled("Undo")
}

test "a change that this tab never heard of can be undone too, and is built upon" {
  set_time_limit(10m)
  tab = open_unseen()
  tab.click("Show me")
  tab.store(:local, "works", one_weir, is_heard: false)
  set_boulder(tab, 31)
  for pieces in [2, 1, 12] {
    expect saved_pieces(tab) == pieces
    tab.click("Undo")
  }

  expect saved_works(tab, :brook) == Reach.brook.as_found()
}

test "a history that's spoiled is dropped, and the works still open" {
  set_time_limit(10m)
  tab = open_unseen()
  set_boulder(tab, 31)
  own = saved_works(tab, :brook)
  tab.store(:local, "steps/brook", (tab.stored(:local, "steps/brook") else "").first_bytes(999))
  reload_in(tab, :brook)
  expect tab.is_disabled("Undo")

  tab.click("Clear")
  reload_in(tab, :brook)
  tab.click("Undo")
  expect saved_works(tab, :brook) == own and tab.is_disabled("Undo")
}

const not_saved = "Your changes couldn't be saved on this device."

// Chromium lets a site store 5,242,880 characters. That counts the keys, which Stet makes longer.
fn leave_room(tab: BrowserTab, room: Int) {
  keys = tab.stored_keys(:local)
  used = keys.sum(key => key.size + (tab.stored(:local, key) else "").size)
  tab.store(:local, "x", "x".repeat(5_242_880 - used - room - 1))
}

test "when the browser is full, the furthest changes make way for the works" {
  set_time_limit(10m)
  tab = open_unseen()
  arrive(tab, :brook)
  for k in 0..5 { set_boulder(tab, 26 + F32(k)) }

  // The chute's works and its one change each take some 2,200, and a change in the brook 1,900.
  leave_room(tab, 1400)
  tab.type("Reach", "Bare Chute")
  tab.click("Show me")
  expect saved_works(tab, :chute) == Reach.chute.example() and not tab.is_visible(not_saved)

  reload_in(tab, :brook)
  for pieces in [16, 15, 14, 13] {
    expect saved_pieces(tab) == pieces
    tab.press("ctrl+z")
  }

  expect tab.is_disabled("Undo")
}

test "a browser that saves nothing more says so, keeps its history, and can still undo" {
  set_time_limit(10m)
  tab = open_unseen()
  set_boulder(tab, 31)
  tab.set_storage_full(true)
  tab.click("Clear")
  expect tab.is_visible(not_saved) and saved_pieces(tab) == 12
  expect tab.stored_keys(:local) == ["steps/brook", "works"]
  tab.click("Undo")
  tab.set_storage_full(false)
  tab.click("Undo")
  expect saved_pieces(tab) == 11 and tab.is_disabled("Undo") and not tab.is_visible(not_saved)
}

// A plain model of one reach's Undo and Redo, with the nearest change last.
data Model { undos: List<Works> = [], now: Works, redos: List<Works> = [] }

fn Model.undo(edit self) {
  if @undos.pop() is some(version) { @redos.push(replace(edit @now, version)) }
}

fn Model.redo(edit self) {
  if @redos.pop() is some(version) { @undos.push(replace(edit @now, version)) }
}

fn Model.change(edit self, take version: Works) {
  if version == @now { return }
  @undos.push(replace(edit @now, version))
  @redos.clear()
}

test "whatever is done in either of two tabs, and whenever they reload, each reach has one Undo" {
  set_time_limit(10m)
  (tabs, places) = ([open_unseen(), open_unseen()], [Reach.brook, Reach.mill])
  var rng = random.new(each(0..2)), models = places.map(it => Model { now: it.as_found() })
  var shown = [0, 0]
  for tab in tabs { arrive(tab, :brook) }
  for _ in 0..50 {
    k = rng.below(2)
    (tab, place) = (tabs[k], places[shown[k]])
    edit model = models[shown[k]]
    match rng.below(12) {
      0 => reload_in(tab, place)
      1 => {
        shown[k] = 1 - shown[k]
        tab.type("Reach", places[shown[k]].title)
      }
      2..=4 => {
        tab.press("ctrl+z")
        model.undo()
      }
      5 | 6 => {
        tab.press("ctrl+shift+z")
        model.redo()
      }
      7..=9 => {
        buttons = [
          ("Show me", place.example()),
          ("Clear", Works {}),
          ("Start over", place.as_found()),
        ]
        (button, version) = buttons[rng.below(3)]
        tab.click(button)
        model.change(version)
      }
      else => {
        set_boulder(tab, 6 + F32(rng.below(25)))
        [boulder] =
          saved_works(tab, place).pieces[model.now.pieces.size..] else panic("it adds one")
        model.change(Works { pieces: model.now.pieces + [boulder] })
      }
    }

    for at, it in places { expect saved_works(tab, it) == models[at].now }
    for at, it in tabs {
      expect it.is_disabled("Undo") == models[shown[at]].undos.is_empty()
      expect it.is_disabled("Redo") == models[shown[at]].redos.is_empty()
    }
  }

  for at, place in places {
    reload_in(tabs[at], place)
    for version in models[at].undos.reversed() {
      tabs[at].click("Undo")
      expect saved_works(tabs[at], place) == version
    }

    expect tabs[at].is_disabled("Undo")
  }
}

test "the dam can't be removed" {
  set_time_limit(10m)
  tab = open_wide()
  remove_at(tab, vec2(1094, 400))
  expect tab.is_visible("There's nothing of yours to remove there.") and tab.is_disabled("Undo")
}

test "a weir has the height that was set when it was drawn" {
  set_time_limit(10m)
  tab = open_wide()
  tab.type("Reach", "Bare Chute")
  drag(tab, vec2(400, 160), vec2(400, 440))
  tab.type("Weir height", "150")
  drag(tab, vec2(600, 160), vec2(600, 440))
  [:weir(_, first), :weir(_, second)] = saved_works(tab, :chute).pieces else panic("there are two")
  expect first == 1.2 and second == 1.5
}

test "a second finger doesn't disturb the first one's weir" {
  set_time_limit(10m)
  (tab, canvas) = (open_unseen(), css("canvas"))
  tab.click("Clear")
  tab.finger_down(canvas, 440, 100)
  tab.finger_down(canvas, 200, 200, finger: 2)
  tab.finger_move(canvas, 220, 260, finger: 2)
  tab.finger_up(finger: 2)
  tab.finger_move(canvas, 440, 340)
  tab.finger_up()
  kept = json.decode<Saved>(tab.stored(:local, "works") else "")
  [:weir(line, _)] = kept.reaches["brook"].pieces else panic("there's one weir")
  expect line.size > 2 and line.all(point => point.x.is_near(20, 0.01))
}
