# These are for the demo. Real tokens have to be random.
ann 0 demo-token-for-ann
bea 0 demo-token-for-bea
cal 0 demo-token-for-cal
dev 0 demo-token-for-dev
eve 0 demo-token-for-eve
fay 0 demo-token-for-fay
gus 0 demo-token-for-gus
hal 0 demo-token-for-hal
ida 0 demo-token-for-ida
jon 0 demo-token-for-jon
kim 0 demo-token-for-kim
lee 0 demo-token-for-lee
max 0 demo-token-for-max
nia 0 demo-token-for-nia
