.help { width: 42rem }
header { display: flex; align-items: center; justify-content: space-between }
ul { --symbol-size: 1.7rem; --symbol-line: 2.4; display: grid; gap: 0.5rem; padding: 0 }
li { display: grid; grid-template-columns: 2.3rem 6rem 1fr; align-items: center; margin: 0 }
.keys { display: block; columns: 2 16rem; column-gap: 2rem }
