// Adds up bundles, and refuses a total that a save can't hold.
import ./progress { Amount, Bundle }
import ./rules { add, fits, multiply }

pub spec fn amount_of(bundle: Bundle, name: Str) -> Int { bundle.get(name) else 0 }

// One of the bundles names the currency or item, even if its amount is 0.
pub spec fn mentions(bundles: Map<Text, Bundle>, name: Str) -> Bool {
  any _, bundle in bundles { bundle.has(name) }
}

// How much of it the bundles have together.
pub spec fn worth(bundles: Map<Text, Bundle>, name: Str) -> Int {
  claim result >= 0
  claim mentions(bundles, name) or result == 0

  bundles.values().sum(bundle => bundle.get(name) else 0)
}

pub fn add_bundle(edit sums: Bundle, bundle: Bundle) {
  claim succeeds == every name: Text { fits(amount_of(old sums, name) + amount_of(bundle, name)) }
  claim if succeeds {
    every name: Text {
      sums.has(name) == ((old sums).has(name) or bundle.has(name))
        and amount_of(sums, name) == amount_of(old sums, name) + amount_of(bundle, name)
    }
  }

  for name, amount in bundle { sums[name] = add(name, sums.get(name) else 0, amount) }
}

pub fn times(bundle: Bundle, count: Amount) -> Bundle {
  claim succeeds == every name: Text { fits(amount_of(bundle, name) * count) }
  claim if succeeds {
    every name: Text {
      result.has(name) == bundle.has(name)
        and amount_of(result, name) == amount_of(bundle, name) * count
    }
  }

  var multiplied: Bundle = Map()
  for name, amount in bundle { multiplied[name] = multiply(name, amount, count) }
  multiplied
}

// Returns all that the bundles give together.
pub fn total(bundles: Map<Text, Bundle>) -> Bundle {
  claim succeeds == every name: Text { fits(worth(bundles, name)) }
  claim if succeeds {
    every name: Text {
      result.has(name) == mentions(bundles, name)
        and amount_of(result, name) == worth(bundles, name)
    }
  }

  var sums: Bundle = Map()
  all = bundles.values()
  for at, bundle in all {
    invariant every name: Text {
      sums.has(name) == all[..at].any(done => done.has(name))
        and amount_of(sums, name) == all[..at].sum(done => done.get(name) else 0)
    }

    add_bundle(edit sums, bundle)
  }

  sums
}
