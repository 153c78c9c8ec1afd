# This isn't a test. importer.sh and slow/readme.sh read it with `.`.

# Makes a project in a folder ($2) that adds the package ($1) as README.md says, and moves into it.
# The caller writes its src/main.stet.
new_importer() {
  stet new "$2" tool > /dev/null
  cd "$2"
  stet add "$1" local/assetsweep > /dev/null
  echo "  may use tasks" >> package.stet
  rm -r src/* test
}
