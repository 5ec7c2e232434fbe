#!/bin/sh
# Starts $REAL_CHROME with its network service inside the browser's own process, for test/play.sh.
# As a process of its own, that service outlives the browser, and writes to the profile while
# the profile is being deleted, which then fails with ENOTEMPTY.
exec "$REAL_CHROME" --enable-features=NetworkServiceInProcess2 "$@"
