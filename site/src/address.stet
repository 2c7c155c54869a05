// The page's address, which holds the scene that's showing and what's picked out in it.
import router
import url
import ./rounds
import ./rules/comparison { Round }

// What fills the page. The comparison has a round too, which is the one that what's picked out
// belongs to. A study that's open alone is Before.
pub type Scene = dashboard(Round) | comparison(Round)

pub fn Scene.round(self) -> Round {
  match self {
    :dashboard(round) | :comparison(round) => round
  }
}

// The scene that has the same study once the rounds are swapped.
pub fn Scene.swapped(self) -> Scene {
  match self {
    :dashboard(round) => :dashboard(round.other())
    :comparison(round) => :comparison(round.other())
  }
}

// This is kept after a #, which a browser never sends. Older links have it after a ?.
pub live query: Text = router.url.cut('#').1 else router.url.cut('?').1 else ""

pub live scene: Scene = {
  named: Round = if has_rounds_param("round", "after") { :after } else { :before }
  if has_rounds_param("view", "comparison") { :comparison(named) } else { :dashboard(named) }
}

pub live round = @scene.round()
pub live is_comparing = @scene is :comparison(_)

fn has_rounds_param(name: Str, wanted: Text) -> Bool {
  rounds.both is not none and url.find_param(@query, name) == wanted
}

// `picked` is a selection's query.
pub fn go_to(scene: Scene, take picked: Text) {
  if scene.round() == :after { url.add_param(edit picked, "round", "after") }
  if scene is :comparison(_) { url.add_param(edit picked, "view", "comparison") }
  address = if picked.is_empty() { "/" } else { "/#{picked}" }
  router.step(Href.on_this_site(address) else panic("a query is percent-encoded"))
}
