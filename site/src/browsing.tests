// Steps and questions that the page tests share.
import test_tabs { BrowserTab, css }

// Clicks a task, a kind of user or an outcome.
pub fn choose(tab: BrowserTab, name: Str) { tab.click(css(".choice, .outcome", showing: name)) }

pub fn outcome_counts(tab: BrowserTab) -> List<Text> { tab.texts(css(".outcome .count")) }
