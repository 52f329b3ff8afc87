²=é¹ÂƒR~W•Ý‚vk‡«I¿ærÕ¡Kè¡2¦EvkîúÒA-‚vk‡«¸?ò .°¡™}©ý„À³]â¬‚Ì9Eä€‚Ì9Eä@Òß`”µ‚Ì9Eä€ÃÉ‚vk‡«<´n%«ËX‡‚vk‡«m¹‹ó