#!/bin/sh
# Adds the library to a new project, as the company's dispatch program would.
set -eu

library=$(dirname "$0")/..
stet new dispatch tool empty
cd dispatch
stet add "$library" lagos/courier_trust
