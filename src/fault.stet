// The ways in which a tree can be wrong.
import ./btree { PageId }
import ./model { Answer }
import ./view { Target }

// A symptom is visible if someone who only searches and scans could notice it.
pub table Symptom  | is_visible: Bool | title: Str {
  wrong_answer     | true             | "a wrong answer"
  broken_link      | true             | "a broken link"
  lost_key         | true             | "a lost key"
  stray_key        | true             | "a stray key"
  hidden_key       | true             | "a key that a search misses"
  blocked_scan     | true             | "an empty leaf that stops a scan"
  misplaced_cursor | true             | "a misplaced cursor"
  underfull_page   | false            | "a page that's less than half full"
  overfull_page    | false            | "a page with too many keys"
  needless_root    | false            | "a root with only one child"
  needless_merge   | false            | "a merge where a sibling could lend"
  uneven_depth     | false            | "leaves at different depths"
  leaked_page      | false            | "a page that's never freed"
}

pub type Fault =
  | wrong_answer(given: Answer, expected: Answer)
  | dead_end(PageId)
  | wrong_next(leaf: PageId, next: PageId?, expected: PageId?)
  | lost_key(Int)
  | stray_key(Int)
  | hidden_key(key: Int, leaf: PageId)
  | disordered_branch(PageId)
  | empty_leaf(PageId)
  | misplaced_cursor(scan: Text, target: Target, expected: Target)
  | stranded_cursor(scan: Text, leaf: PageId)
  | lost_scan(Text)
  | underfull_page(PageId)
  | overfull_page(PageId)
  | needless_root
  | needless_merge
  | uneven_depth
  | leaked_page

pub fn Fault.symptom(self) -> Symptom {
  match self {
    :wrong_answer(_, _) => :wrong_answer
    :dead_end(_) | :wrong_next(_, _, _) => :broken_link
    :lost_key(_) => :lost_key
    :stray_key(_) => :stray_key
    :hidden_key(_, _) | :disordered_branch(_) => :hidden_key
    :empty_leaf(_) => :blocked_scan
    :misplaced_cursor(_, _, _) | :stranded_cursor(_, _) | :lost_scan(_) => :misplaced_cursor
    :underfull_page(_) => :underfull_page
    :overfull_page(_) => :overfull_page
    :needless_root => :needless_root
    :needless_merge => :needless_merge
    :uneven_depth => :uneven_depth
    :leaked_page => :leaked_page
  }
}

// The text says what the tree does, so it follows words such as "the new tree".
pub Fault is Shown {
  fn text(self) -> Text {
    match self {
      :wrong_answer(given, expected) => "answers \"{given}\" instead of \"{expected}\""
      :dead_end(page) => "links to p{page}, which is free or belongs elsewhere"
      :wrong_next(leaf, next, expected) =>
        "links p{leaf} to {link_text(next)} instead of {link_text(expected)}"
      :lost_key(key) => "has lost key {key}"
      :stray_key(key) => "has key {key} where it shouldn't"
      :hidden_key(key, leaf) => "has key {key} in p{leaf}, where a search doesn't look"
      :disordered_branch(page) => "has the separators of p{page} out of order"
      :empty_leaf(leaf) => "leaves p{leaf} empty, and a scan can't get past it"
      :misplaced_cursor(scan, target, expected) =>
        "has scan {scan} at {target} instead of {expected}"
      :stranded_cursor(scan, leaf) => "has scan {scan} in p{leaf}, which isn't under the root"
      :lost_scan(scan) => "has no cursor for scan {scan}"
      :underfull_page(page) => "leaves p{page} less than half full"
      :overfull_page(page) => "has too many keys in p{page}"
      :needless_root => "keeps a root that has only one child"
      :needless_merge => "merges pages when a sibling could lend"
      :uneven_depth => "has leaves at different depths"
      :leaked_page => "keeps a page that nothing links to"
    }
  }
}

fn link_text(link: PageId?) -> Text {
  if link is some(page) { "p{page}" } else { "nothing" }
}
