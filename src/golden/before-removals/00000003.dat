3ûaeBs5Bs2Bs3Bs4Bs1