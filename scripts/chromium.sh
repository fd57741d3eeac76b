#!/bin/sh
# Starts $REAL_CHROME for test/play.sh, with its network service in the browser's own process.
# As a process of its own, that service outlives the browser and saves a file in the profile's folder.
# On a busy machine it does so while the folder is being removed, which then fails with ENOTEMPTY.
exec "$REAL_CHROME" --enable-features=NetworkServiceInProcess2 "$@"
