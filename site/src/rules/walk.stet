// The clicks that one person makes in a menu.
import ./menu { Label, Menu, home }

// A click either opens a label on the screen, or goes back up one level.
pub data Click { from: Label, to: Label }

pub fn Click.opens(self, menu: Menu) -> Bool { menu.parent(@to) == @from }

pub fn Click.goes_back(self, menu: Menu) -> Bool { menu.parent(@from) == @to }

// A walk starts at home, and each click starts where the one before it ended.
pub type Walk { pub readonly clicks: List<Click> }
  claim every i in 0..@clicks.size {
    @clicks[i].from == if i == 0 { home } else { @clicks[i - 1].to }
  }

pub fn Walk.new() -> Walk { Walk { clicks: [] } }

// Where the person is once they've made `count` clicks.
pub fn Walk.place_after(self, count: Size) -> Label {
  require count <= @clicks.size

  if count == 0 { home } else { @clicks[count - 1].to }
}

pub fn Walk.place(self) -> Label { @place_after(@clicks.size) }

// Whether each click could really be made in this menu.
pub fn Walk.fits(self, menu: Menu) -> Bool {
  @clicks.all(click => click.opens(menu) or click.goes_back(menu))
}

// Returns false, and stays put, unless `label` is one click away.
pub fn Walk.go_to(edit self, menu: Menu, label: Label) -> Bool {
  claim result == (menu.parent(label) == old @place() or menu.parent(old @place()) == label)
  claim if result { @place() == label } else { identical(self, old self) }
  claim if result {
    @clicks == old @clicks + [Click { from: old @place(), to: label }]
  }

  claim if old @fits(menu) { @fits(menu) }

  click = Click { from: @place(), to: label }
  if not (click.opens(menu) or click.goes_back(menu)) { return false }
  @clicks.push(click)
  true
}

// An attempt ends when the person chooses the item that they're on, or gives up.
pub type Ending = chose | gave_up

pub data Attempt { walk: Walk, ending: Ending }

pub fn Attempt.fits(self, menu: Menu) -> Bool {
  @walk.fits(menu) and (@ending == :gave_up or menu.is_item(@walk.place()))
}
