# The importer scripts start with this, which is no test itself. It makes an empty program that has
# added the package, and leaves them in its folder, with the package's own folder in $package.
package=$PWD
work=$(mktemp -d)
trap 'rm -rf "$work"' EXIT

stet new "$work/user" tool empty
cd "$work/user"
stet add "$package" local/oddness
