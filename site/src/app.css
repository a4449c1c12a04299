.app { display: flex; flex-direction: column; height: 100dvh }
main { flex: 1; min-height: 0 }
.writing { display: flex; flex-direction: column; height: 100% }
