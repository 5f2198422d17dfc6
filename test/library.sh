#!/bin/sh
# Adds the library to a new project, as its user would, and runs the example there.
set -eu

library=$(cd "$(dirname "$0")/.." && pwd)
folder=$(mktemp -d)
trap 'rm -rf "$folder"' EXIT

cd "$folder"
stet new user tool empty
cd user
stet add "$library" acme/discounts
sed 's#^import /discounts#import acme/discounts#' "$library/example/library.stet" > src/main.stet
stet run src/main.stet > out

diff - out <<'EXPECTED'
ads owes 1.60, and saved 0.40 by borrowing
web owes 0.60, and saved 0.00 by borrowing
EXPECTED
