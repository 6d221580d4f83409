#!/bin/sh
# Tests of the rules run as native code, but a player's night is made by JavaScript.
exec stet test src/rules/mystery.tests --js
