expect renumbered([:insert(50), :insert(-3), :open("a", 7), :next("a"), :delete(50)])
  == [:insert(3), :insert(1), :open("a", 2), :next("a"), :delete(3)]
