// The outline of an app's menus, as a tree of labels.

// A label is known by its position in its menu, since two branches may use the same words.
pub type Label = Size

// Every attempt starts here, at the top of the menu.
pub const home: Label = 0

data Entry { name: Text, parent: Label }

// A label always comes after its parent, so the menu has no loops and everything is under home.
pub type Menu { entries: List<Entry> }
  claim @entries.size > 0 and @entries[home].parent == home
  claim every label in 1..@entries.size { @entries[label].parent < label }

pub fn Menu.new() -> Menu { Menu { entries: [Entry { name: "Home", parent: home }] } }

pub fn Menu.add(edit self, name: Str, parent: Label) -> Label {
  require parent < @size()
  claim @parent(result) == parent and @name(result) == name

  // The new label comes last, and no other is moved or renamed.
  claim result == old @size() and @size() == result + 1
  claim every label in 0..result {
    @parent(label) == (old self).parent(label) and @name(label) == (old self).name(label)
  }

  @entries.push(Entry { name, parent })
  @entries.size - 1
}

pub fn Menu.size(self) -> Size { @entries.size }

pub fn Menu.labels(self) -> List<Label> { List.filled_by(@size(), label => label) }

pub fn Menu.name(self, label: Label) -> Str { @entries[label].name }

// Home has no parent, and nor has a label that isn't in this menu.
pub fn Menu.parent(self, label: Label) -> Label? {
  if home < label < @size() { @entries[label].parent } else { none }
}

pub fn Menu.children(self, label: Label) -> List<Label> {
  claim every other: Label { result.has(other) == (@parent(other) == label) }

  @labels().filter(other => @parent(other) == label)
}

pub fn Menu.child_named(self, label: Label, name: Str) -> Label? {
  claim match result {
    some(child) => @parent(child) == label and @name(child) == name
    none => every other in 0..@size() { @parent(other) != label or @name(other) != name }
  }

  @children(label).first_where(child => @name(child) == name)
}

// An item is a label with nothing under it. Only an item can be chosen as an answer.
pub fn Menu.is_item(self, label: Label) -> Bool {
  claim result == (home < label < @size() and every other: Label { @parent(other) != label })

  home < label < @size() and not @entries.any(entry => entry.parent == label)
}

// Whether `inner` is `outer` itself, or is somewhere under it.
pub spec fn Menu.is_within(self, inner: Label, outer: Label) -> Bool {
  decreases inner

  inner == outer or (@parent(inner) is some(parent) and @is_within(parent, outer))
}

pub fn Menu.holds(self, outer: Label, inner: Label) -> Bool {
  claim result == @is_within(inner, outer)

  var label = inner
  while label != outer {
    // Climbing a level never changes the answer, until `outer` is reached.
    invariant @is_within(label, outer) == @is_within(inner, outer)

    label = @parent(label) else return false
  }

  true
}

// The labels to open, in order, to get from home to `label`.
pub fn Menu.route(self, label: Label) -> List<Label> {
  parent = @parent(label) else return []
  @route(parent) + [label]
}

pub fn Menu.depth(self, label: Label) -> Size { @route(label).size }

// Gives a label's whole address, such as "Account › Billing".
pub fn Menu.full_name(self, label: Label) -> Text {
  if label == home { return @name(home) }
  @route(label).map(step => Text(@name(step))).join(" › ")
}
