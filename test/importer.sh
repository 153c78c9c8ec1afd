#!/bin/sh
# An importer proves the claims that rule out our panics all over again, without proofs/found/ or
# this machine's cache. So they have to pass in a program that makes every call, and without a long
# search, since a proof that needs one may be lost in another program.
set -e
package=$(pwd)
folder=$(mktemp -d)
trap 'rm -r "$folder"' EXIT
cd "$folder"
stet new . tool > /dev/null
stet add "$package" local/assetsweep > /dev/null
echo "  may use tasks" >> package.stet
rm -r src/* test
cat > src/main.stet <<'END'
import local/assetsweep { Asset, Sweep }

fn main() {
  var reconciliation = assetsweep.reconcile([Asset { tag: "scope", room: "lab" }], [])
  _ = reconciliation.add_sweeps([Sweep { name: "morning", rooms: ["lab"], tags: ["N1"] }])
  reconciliation.fire(actions => actions.add("ticket", asset => Console.print(asset.tag)))
  _ = reconciliation.retag("scope", "N1")
  reconciliation.withdraw(withdrawals => {
    withdrawals.add("ticket", (asset, _) => Console.print(asset.tag))
  })

  Console.print("{reconciliation.assets(:found).size} {reconciliation.rooms_to_walk().size}")
  Console.print("{reconciliation.sweeps_that_read("N1").size} {reconciliation.unknown_tags().size}")
}
END

# A call that's added to the package has to be added above.
for call in $(sed -n 's/^pub fn \(Reconciliation\.\)\{0,1\}\([a-z_]*\).*/\2/p' "$package/assetsweep.stet"); do
  grep -q "\.$call(" src/main.stet || { echo "the program doesn't call $call"; exit 1; }
done

# A release proves the claims, and then the guards in code that's given the importer's functions.
stet release --fresh
if [ -e proofs ]; then
  echo "these took a long search, so give them proof steps: $(ls proofs/found)"
  exit 1
fi
