#!/bin/sh
exec sh checks/run.sh memory
