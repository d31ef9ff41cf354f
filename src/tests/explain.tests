// What `explain` prints.

import server/scenarios { CommandResult }
import ../main { run_on }
import ./helpers { bridge, prints, refuses }

const shared_wire = """
  claim c
  report a
  report b
  report wire
  origin x
  origin y
  origin z
  cite c -> a b a
  cite a -> wire z
  cite b -> wire
  cite wire -> y x
  """

// Citations and weak points

test "explain shows the one report that five articles hang on" with scenarios {
  expected = """
    cracks (The bridge has cracks): 1 independent origin
      Cites:
        herald gives tip
        courier gives tip
        radio gives tip
        blog gives tip
        wiki gives tip
      Weak points:
        without blog, it loses tip, and is unsupported
    bribe (The inspector took a bribe): 0 independent origins
      Cites:
        digest gives nothing
      Dead ends:
        digest cites only itself
    """

  expect run_on(bridge, "explain FILE cracks bribe") == prints(expected)
}

test "explain lists weak points nearest first, and leaves the file alone" with scenarios {
  expected = """
    closure (The bridge will close in May): 3 independent origins
      Cites:
        gazette gives memo, mayor
        radio gives tip
        memo is firsthand
      Weak points:
        without gazette, it loses mayor, and has 2 independent origins left
        without radio, it loses tip, and has 2 independent origins left
        without courier, it loses tip, and has 2 independent origins left
        without herald, it loses tip, and has 2 independent origins left
        without wiki, it loses tip, and has 2 independent origins left
        without blog, it loses tip, and has 2 independent origins left
    """

  expect run_on(bridge, "explain FILE closure") == prints(expected)
}

test "the weak point that costs the most origins comes first" with scenarios {
  expected = """
    c: 3 independent origins
      Cites:
        a gives z, y, x
        b gives y, x
      Weak points:
        without wire, it loses y, x, and has 1 independent origin left
        without a, it loses z, and has 2 independent origins left
    """

  expect run_on(shared_wire, "explain FILE") == prints(expected)
}

// Dead ends

test "a retracted source is a dead end, even if the claim has other support" with scenarios {
  expected = """
    c: 2 independent origins
      Cites:
        a is retracted
        b gives y, x
      Weak points:
        without b, it loses y, x, and is unsupported
        without wire, it loses y, x, and is unsupported
      Dead ends:
        a is retracted, and cited by c
    """

  expect run_on("{shared_wire}\nretract a", "explain FILE") == prints(expected)
}

test "dead ends are in the order added, and none is behind a retraction" with scenarios {
  expected = """
    c: 0 independent origins
      Cites:
        lead gives nothing
        old is retracted
        post is retracted
      Dead ends:
        p, q cite only each other
        bare cites nothing
        old is retracted, and cited by c
        post is retracted, and cited by c, lead
    """

  records = """
    claim c
    report p
    report q
    report lead
    report bare
    report old
    report behind
    origin post
    cite c -> lead old post
    cite lead -> q bare post
    cite q -> p
    cite p -> q
    cite old -> behind post
    retract old post
    """

  expect run_on(records, "explain FILE") == prints(expected)
}

test "a circle that cites something retracted isn't closed" with scenarios {
  expected = """
    c: 0 independent origins
      Cites:
        p gives nothing
      Dead ends:
        o is retracted, and cited by q
    d: 0 independent origins
      Cites nothing.
    """

  records = """
    claim c
    claim d
    report p
    report q
    origin o
    cite c -> p
    cite p -> q
    cite q -> p o
    retract o
    """

  expect run_on(records, "explain FILE") == prints(expected)
}

// Which claims are explained

test "explain takes claims in the order given, as often as they're named" with scenarios {
  expected = ["b", "a", "b"].map(id => "{id}: 0 independent origins\n  Cites nothing.")
  expect run_on("claim a\nclaim b", "explain FILE b a b") == prints(expected.join("\n"))
  expect run_on("origin o", "explain FILE") == CommandResult {}
}

test "explain prints only the error for the first id that it refuses" with scenarios {
  for id in ["wire", "x", "z"] {
    expect run_on("{shared_wire}\nretract z", "explain FILE c {id} zz")
      == refuses(1, "'{id}' isn't a claim")
  }

  expect run_on(shared_wire, "explain FILE c wire") == refuses(1, "'wire' isn't a claim")
  expect run_on(shared_wire, "explain FILE c zz") == refuses(1, "no record has the id 'zz'")
  expect run_on(shared_wire, "explain missing") == refuses(2, "\"missing\": no such file or folder")
  expect run_on(shared_wire, "explain").exit_code == 2
}
