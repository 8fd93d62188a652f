SF 1042. Rim sherd, painted bands. Trench 4, context 117, 0.62 m below datum.
