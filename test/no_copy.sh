#!/bin/sh
# A caller can't fire twice by firing a copy of a reconciliation.
set -e
mkdir -p tmp
trap 'rm -f tmp/no_copy.stet tmp/no_copy.log tmp/no_copy' EXIT
cat > tmp/no_copy.stet <<'END'
import assetsweep

fn main() {
  var first = assetsweep.reconcile([], [])
  var second = copy first
  first.fire(_ => {})
  second.fire(_ => {})
}
END

if stet build tmp/no_copy.stet --dev -o tmp/no_copy > tmp/no_copy.log 2>&1; then
  echo "a reconciliation was copied"
  exit 1
fi

grep -q 'no_copy.stet:5:.*unique' tmp/no_copy.log
