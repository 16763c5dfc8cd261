#!/bin/sh
# Times all the hubs of test/shared_language.py, which takes about a minute. From the project's top:
#   stet build && PROGRAM=tmp/main slow/shared_language.sh
exec "$(dirname "$0")/../test/shared_language.py" --all
