// What the audit's claims mean by a tree that agrees with the model, and by a fair fault.
part of audit

// Whether someone who only searches and scans would find just what the model has.
pub spec fn agrees(view: View, model: Model) -> Bool {
  has_keys(view.snapshot, model.keys)
    and (every scan in view.scans { is_due(view.snapshot, scan, model) })
    and every name, _ in model.scans {
      any scan in view.scans { scan.name == name }
    }
}

pub spec fn has_keys(tree: Snapshot, keys: [Int]) -> Bool {
  is_intact(tree)
    and all_keys(tree) == keys
    and is_chained(tree)
    and is_scannable(tree)
    and every key in keys { finds(tree, key) }
}

// Whether the scan is on the key that's next for it, in one of the tree's own leaves.
spec fn is_due(tree: Snapshot, scan: Scan, model: Model) -> Bool {
  model.scans.get(scan.name) is some(bound) and match scan.place {
    some(place) => all_leaves(tree).has(place.page)
      and key_at(tree, place) is some(key)
      and model.upcoming(bound) == key
    none => model.upcoming(bound) is none
  }
}

// Whether the fault, if it's about a cursor, names a scan that's missing or isn't where it's due.
pub spec fn is_fair_to_cursors(fault: Fault, view: View, model: Model) -> Bool {
  match fault {
    :misplaced_cursor(name, _, _) | :stranded_cursor(name, _) => any scan in view.scans {
      scan.name == name and not is_due(view.snapshot, scan, model)
    }
    :lost_scan(name) => every scan in view.scans { scan.name != name }
    else => true
  }
}
