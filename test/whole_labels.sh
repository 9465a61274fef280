#!/bin/sh
# AVX2 and AVX-512 have separate versions of the vector code, and a processor only runs its best.
set -e
sh checks/run.sh whole_labels
sh checks/run.sh whole_labels --no-avx512
