# Shared by the scripts that plan for tenants. Each of them ends with `exit $failed`.

failed=0

# Takes any of the settings in tenants.awk, as NAME=VALUE, and writes the workload that the checks
# after it are about.
generate() {
  settings=$*
  whole_crossings=$(awk -f "$(dirname "$0")/tenants.awk" "$@" /dev/null)
}

complain() {
  echo "$1, on the tenants with $settings"
  grep -v ' -> ' report || true
  failed=1
}

# Takes a command and its options. Checks that it succeeds, and leaves at most a quarter more
# crossings than keeping each tenant whole does.
check_quarter_more() {
  timeout 120 "$PROGRAM" "$@" workload > report &&
    planned=$(awk 'NR == 1 { print $4 }' report) &&
    [ $((4 * planned)) -le $((5 * whole_crossings)) ] ||
    complain "$* failed, or left over a quarter more than the $whole_crossings of whole tenants"
}
