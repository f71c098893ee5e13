#!/bin/sh
# Checks that README.md shows each example's files, its command and what the command prints.
set -eu

project=$(dirname "$0")/..
readme=$(cat "$project/README.md")

expect_shown() {
  case $readme in
    *"$1"*) ;;
    *) printf 'README.md should show:\n%s\n' "$1"; exit 1 ;;
  esac
}

expect_block() { expect_shown "$(printf '```%s\n%s\n```' "$1" "$2")"; }

expect_example() {
  posting=examples/$1.json
  applicant=examples/$2.json
  expect_block json "$(cat "$project/$posting")"
  expect_block json "$(cat "$project/$applicant")"
  expect_shown "tmp/main $posting $applicant"
  report=$("$PROGRAM" "$project/$posting" "$project/$applicant")
  expect_block text "$report"
}

expect_example posting cho
expect_example registrar pia
expect_example educator oz
