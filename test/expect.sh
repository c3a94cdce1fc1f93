# A helper for the scripts, which put the game's output in the file `out`.
expect_text() {
  grep -qF -- "$1" out || { echo "expected '$1', but got:"; tail -n 40 out; exit 1; }
}
