Å3˚°ï>)lÜm^PÑá8≠>¡Ï–cBUSBGBBFRaETidesbFstreamEvinylbEStrayHUndertow|P