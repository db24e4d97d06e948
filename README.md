# Uncollected Children Report

Lists the zombie processes on a Linux machine.
