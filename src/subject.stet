// One of the two trees, and the scans that are open on it.
import ./btree { Bound, Capacity, CursorId, Tree }
import ./deletion { Action }
import ./mistake { Mistake, plant }
import ./model { Answer, Model, first_bound, scan_answer }
import ./view { Scan, View }
import ./workload { Operation }

// The original deletes in C, and the replacement in Stet.
pub table Side | title: Str {
  original     | "old tree"
  replacement  | "new tree"
}

// What a pair of trees is run with. The mistake is only for the replacement.
pub data Setup { capacity: Capacity, mistake: Mistake? = none }

pub type Subject {
  pub readonly side: Side,
  setup: Setup,
  tree: Tree,
  cursors: Map<Text, CursorId> = Map(),
}

// `actions` is what the new deletion did. The old one doesn't say.
pub data Response { answer: Answer, actions: List<Action> = [] }

// Builds a tree that has the model's keys and scans.
pub fn Subject.new(side: Side, setup: Setup, model: Model) -> Subject {
  var subject = Subject { side, setup, tree: Tree.create(setup.capacity) }
  subject.tree.insert_all(model.keys)
  subject.open_scans(model)
  subject
}

// Only a restore reads the model, for the figure and for how far each scan has come.
pub fn Subject.apply(edit self, operation: Operation, model: Model) -> Response {
  // The old tree is left to the C code.
  claim if old @side == :original {
    Tree.write_page never called
      and Tree.free_page never called
      and Tree.set_root never called
      and Tree.move_cursor never called
  }

  // Only a `tree` or a `restore` replaces a whole tree, and it does so with the figure's pages.
  claim before Tree.load(_, pages) {
    (operation is :tree(given) and pages == given.pages)
      or (operation is :restore and model.given is some(given) and pages == given.pages)
  }

  // A restore always loads them, and then changes no page.
  claim if operation is :restore {
    Tree.load.calls.size == 1
      and Tree.insert never called
      and Tree.insert_all never called
      and Tree.delete never called
      and Tree.write_page never called
      and Tree.free_page never called
      and Tree.set_root never called
  }

  // The new tree never falls back on the C deletion.
  claim if old @side == :replacement { Tree.delete never called }

  answer: Answer = match operation {
    :tree(given) => {
      @tree = Tree.load(@setup.capacity, given.pages)
      :set
    }
    :restore => {
      @tree = Tree.load(@setup.capacity, model.figure().pages)
      @open_scans(model)
      :restored
    }
    :delete(key) => return @delete(key)
    :insert(key) => if @tree.insert(key) { :inserted } else { :already_there }
    :find(key) => if @tree.find(key) { :found } else { :missing }
    :next(scan) => scan_answer(@tree.next(@cursor_of(scan)))
    :open(scan, from) => {
      @open(scan, first_bound(from))
      :opened
    }
    :close(scan) => {
      @tree.close_cursor(@cursor_of(scan))
      _ = @cursors.swap_remove(scan)
      :closed
    }
  }

  Response { answer }
}

fn Subject.delete(edit self, key: Int) -> Response {
  match @side {
    :original => Response { answer: if @tree.delete(key) { :deleted } else { :missing } }
    :replacement => {
      var steps = deletion.plan(@tree, @setup.capacity, key)
      if @setup.mistake is some(mistake) { plant(edit steps, mistake) }
      deletion.carry_out(edit @tree, steps)
      Response {
        answer: if steps.is_empty() { :missing } else { :deleted },
        actions: steps.map(step => step.action),
      }
    }
  }
}

// Gives a new tree a cursor for each of the model's scans.
fn Subject.open_scans(edit self, model: Model) {
  for scan, bound in model.scans { @open(scan, bound) }
}

fn Subject.open(edit self, scan: Str, bound: Bound) { @cursors[scan] = @tree.open_cursor(bound) }

fn Subject.cursor_of(self, scan: Str) -> CursorId {
  @cursors.get(scan) else panic("a workload only uses open scans")
}

pub fn Subject.view(self) -> View {
  // The pages are asked for each time, and every open scan is passed on.
  claim last Tree.snapshot returned latest and identical(latest, result.snapshot)
  claim result.scans.map(scan => scan.name) == @cursors.keys()

  places = Map.of(@tree.cursors(), cursor => (cursor.id, cursor.place))
  scans = @cursors.map((name, id) => Scan {
    name,
    place: places.get(id) else panic("the cursor is open"),
  })

  View { snapshot: @tree.snapshot(), scans }
}
