Å3˚°ï>)lÜm@PÑá8≠>¡Ï–aBUS`aBcdaHUndertow@P