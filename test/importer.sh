#!/bin/sh
# Releases a program that imports the package and makes every call.
#
# Such a release proves the claims that rule out our panics all over again. If the prover needs a
# long search to find a proof, it saves the result in proofs/found/, but `stet add` doesn't copy
# that folder. The importer's own search may then give up, and its release would fail. So this test
# fails if any proof takes a long search. To mend that, give the function that it names a `prove`
# step, an invariant or a claim on its helper, to state the fact that the prover was searching for.
set -e
package=$(pwd)
. "$package/test/new_importer.sh"
folder=$(mktemp -d)
trap 'rm -r "$folder"' EXIT
new_importer "$package" "$folder/app"
cat > src/main.stet <<'END'
import local/assetsweep { Asset, Sweep }

fn main() {
  var reconciliation = assetsweep.reconcile([Asset { tag: "scope", room: "lab" }], [])
  _ = reconciliation.add_sweeps([Sweep { name: "morning", rooms: ["lab"], tags: ["N1"] }])
  reconciliation.fire(actions => actions.add("ticket", asset => Console.print(asset.tag)))
  _ = reconciliation.retag("scope", "N1")
  reconciliation.withdraw(withdrawals => {
    withdrawals.add("ticket", (asset, _) => Console.print(asset.tag))
  })

  Console.print("{reconciliation.assets(:found).size} {reconciliation.rooms_to_walk().size}")
  Console.print("{reconciliation.sweeps_that_read("N1").size} {reconciliation.unknown_tags().size}")
}
END

# A call that's added to the package has to be added above.
for call in $(sed -n 's/^pub fn \(Reconciliation\.\)\{0,1\}\([a-z_]*\).*/\2/p' "$package/assetsweep.stet" "$package/firing.stet"); do
  grep -q "\.$call(" src/main.stet || { echo "the program doesn't call $call"; exit 1; }
done

# A release proves the claims, and then the guards in code that's given the importer's functions.
stet release --fresh
if [ -e proofs ]; then
  echo "these took a long search, so give them proof steps: $(ls proofs/found)"
  exit 1
fi
