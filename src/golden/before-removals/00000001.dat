ÅR~•¡Mÿ]£èÉï>Ümjó‡‡Ñœ<óL‡‡‡ETidesEalbumIÉï>Ümjó‡‡Ñœ<óLBFR‡‡‡Bfr†ÜÉï>Ümjó‡‡Ñœ<óL‡HUndertow‡‡Chit@Éï>Ümjó!P|PÑœ<óL‡‡EvinylETidesFspring øÉï>Ümjó|P‡Ñœ<óL‡‡EvinylETidesFsummerò´