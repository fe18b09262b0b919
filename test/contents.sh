#!/bin/sh
# Runs the script that --script prints, on a file whose contents change but whose size doesn't.
. "$(dirname "$0")/harness.sh"

changed="not copied, since its contents have changed: $here/red/rex/jaw.jpg"

for option in '' --same-paths; do
  prepare_card
  run_wrapped
  jaw_is_read=$(first_call_of cp)

  # Whenever the file is rewritten, or a card with the same device number takes red's place, each
  # copy that's left has what was surveyed, and the script says why any is missing.
  for moment in $(moments); do
    for change in swapped rewritten; do
      prepare_card
      case $change in
        swapped) run_with "$moment" "$(swap_red_for card)" ;;
        rewritten) run_with "$moment" 'echo PIC 1 > red/rex/jaw.jpg' ;;
      esac

      expect_surveyed_copies
      if [ "$moment" -le "$jaw_is_read" ]; then
        expect "$code $(files_on blue) $(cat errors)" "1 tooth.jpg $changed"
      else
        expect "$code $(files_on blue)$(cat errors)" '0 jaw.jpg tooth.jpg'
      fi
    done
  done

  # A copy isn't left if it's damaged as it's written.
  prepare_card
  run_with $((jaw_is_read + 1)) 'echo PIC 1 > "$(find blue -type f ! -name skull.jpg)"'
  expect "$code $(files_on blue) $(tail -n 1 errors)" \
    "1 tooth.jpg not copied: $here/red/rex/jaw.jpg"
done
