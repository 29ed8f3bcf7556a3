#!/bin/sh
# Follows README.md in a new project, as a user would. Its example has to run as shown. Neither it
# nor the guide's may give a warning, apart from one that nothing calls it.

package=$(pwd)
folder=$(mktemp -d) || exit 1
trap 'rm -rf "$folder"' EXIT

complain() {
  echo "not so: $1"
  cat "$folder/report"
  exit 1
}

# Prints the code in a page's examples.
examples() {
  awk '/^```/ { is_code = /stet/; next } is_code' "$package/$1"
}

# The copy leaves out tmp/, where the other scripts are at work.
mkdir "$folder/guestring"
for name in *; do
  [ "$name" = tmp ] || cp -R "$name" "$folder/guestring"
done

{
  stet new "$folder/host" tool empty && cd "$folder/host" && stet add ../guestring vm/guestring
} > "$folder/report" 2>&1 || complain "the package can be added to a project"
echo "  may use Random" >> package.stet

examples README.md > src/main.stet
stet check > "$folder/report" 2>&1 || complain "README's example compiles"
if grep -q "warning:" "$folder/report"; then complain "README's example gives no warnings"; fi
printed=$(stet run 2> "$folder/report") || complain "README's example runs"
[ "$printed" = "$(printf 'interrupt\n5 bytes')" ] || complain "it prints what it says"

examples docs/GUIDE.md >> src/main.stet
stet check > "$folder/report" 2>&1 || complain "the examples compile"
if grep "warning:" "$folder/report" | grep -qv "unread: Nothing uses"; then
  complain "the examples give no warnings"
fi
