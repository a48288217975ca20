#!/bin/sh
# Stands in for the plate machines. A real one would send the file $2 to machine number $1.
set -e
echo "machine $1 is exposing $2"
sleep 1
