3ûaaBa1