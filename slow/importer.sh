#!/bin/sh
# Runs README.md's examples in a program that adds the package as README.md says. The other tests
# are inside the package, so they wouldn't notice if it came to need more rights from its users.
# Run it from the package's folder. It can take over a minute, so the gate leaves it out.
set -eu
package=$PWD
program=$(mktemp -d)
trap 'rm -rf "$program"' EXIT
cd "$program"

head -n 1 "$package/package.stet" > package.stet
stet add "$package" court/adjournment
echo "  may use tasks" >> package.stet

# What an example prints is in the indented lines that follow it.
awk '
  /^```stet/ { count++; in_code = 1; next }
  /^```/     { in_code = 0; next }
  in_code    { print > ("example" count ".stet"); next }
  /^    /    { print substr($0, 5) > ("example" count ".expected") }
' "$package/README.md"

for example in example*.stet; do
  stet run "$example" > printed
  diff "${example%.stet}.expected" printed
done
