#!/bin/sh
# Makes copies of the package that run out of handles early, and expects a claim to fail in each.
# Run it from the project's top.
set -eu

copy=$(mktemp -d)
trap 'rm -rf "$copy"' EXIT

reset_copy() { cp -R package.stet elastic.stet proved.stet internal parts proofs "$copy"; }
verdict() { (cd "$copy" && stet prove 2>&1) | grep '^prove:' | tail -n 1; }
stop() { echo "$1" >&2; exit 1; }

# The arguments are the fault in words, and a sed command that plants it in the ring.
expect_refused() {
  ring=internal/ring.stet
  reset_copy
  sed "$2" $ring > "$copy/$ring"
  if cmp -s $ring "$copy/$ring"; then stop "$ring has changed, so this can't make a heap that $1"; fi

  case $(verdict) in
    *"it compiles, but"*claim*) echo "refused: a heap that $1" ;;
    *) stop "no claim failed for a heap that $1" ;;
  esac
}

reset_copy
[ "$(verdict)" = "prove: passed." ] || stop "the package isn't proved as it is"

count='@last_serial = @last_serial.checked_add(1) else out_of_serials()'
for limit in '1 << 23' '1 << 40' 'Int.max_value()'; do
  expect_refused "runs out at block $limit" \
    "s/$count/&; if @last_serial >= $limit { out_of_serials() }/"
done

expect_refused "uses two handles for each block" 's/checked_add(1)/checked_add(2)/'
expect_refused "starts with a handle used" 's/last_serial: 0/last_serial: 1/'
expect_refused "uses a handle to free a block" \
  's/@vacant.push(at)/&; @last_serial = @last_serial.saturating_add(1)/'
