# Makes a separate project that has added this package as lists/reconcile, and moves into it.
# A script reads this with `.`, from the package's top. That sets $package to the package's folder,
# and $scratch to a folder that's removed when the script ends.
package=$PWD
scratch=$(mktemp -d)
trap 'rm -rf "$scratch"' EXIT

stet new "$scratch/app" tool empty
cd "$scratch/app"
stet add "$package" lists/reconcile
