# For a script to source from the package's folder. It makes a separate project that has added the
# package, as a user's would, and changes to that project's folder. It sets $package to the
# package's folder, and $work to a scratch folder that's removed when the script ends.

package=$PWD
work=$(mktemp -d)
trap 'rm -rf "$work"' EXIT

stet new "$work/user" tool empty >/dev/null
cd "$work/user"
rm -f src/*.tests
stet add "$package" exams/ratings
