#!/bin/sh
# Follows README.md in a new project, as a user would. Its first example has to run as shown, and
# no example may give a warning, apart from one that nothing calls it.

package=$(pwd)
folder=$(mktemp -d) || exit 1
trap 'rm -rf "$folder"' EXIT

complain() {
  echo "not so: $1"
  cat "$folder/report"
  exit 1
}

# Prints the code in a page's examples, or in only the first few of them.
examples() {
  awk -v most="${2:-999}" '/^```/ { is_code = /stet/ && ++seen <= most; next } is_code' "$package/$1"
}

# The copy leaves out tmp/, where the other scripts are at work.
mkdir "$folder/guestring"
for name in *; do
  [ "$name" = tmp ] || cp -R "$name" "$folder/guestring"
done

{
  stet new "$folder/host" tool empty && cd "$folder/host" && stet add ../guestring vm/guestring
} > "$folder/report" 2>&1 || complain "the package can be added to a project"
echo "  may use Random" >> package.stet

examples README.md 1 > src/main.stet
printed=$(stet run 2> "$folder/report") || complain "the first example runs"
[ "$printed" = "$(printf 'interrupt\n5 bytes')" ] || complain "it prints what it says"

examples README.md > src/main.stet
stet check > "$folder/report" 2>&1 || complain "the examples compile"
if grep "warning:" "$folder/report" | grep -qv "unread: Nothing uses"; then
  complain "the examples give no warnings"
fi
