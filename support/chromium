#!/bin/sh
# Starts Chromium for test/play.sh, with its network service in the browser's own process.
# At the end the browser is killed and its profile is deleted. A separate network service outlives
# it, and saves its state in the profile meanwhile, so that deleting it can fail with ENOTEMPTY.
exec "$REAL_CHROME" --enable-features=NetworkServiceInProcess2 "$@"
