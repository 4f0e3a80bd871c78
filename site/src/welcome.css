.welcome { display: flex; flex-wrap: wrap; min-height: 100dvh }
.pitch { flex: 3 1 30rem; display: grid; grid-template-columns: minmax(0, 38rem); gap: 1.5rem; place-content: center; padding: 2rem 1.5rem; background: var(--navy); color: white }
h1 { font-size: clamp(1.6rem, 4vw, 2.6rem) }
p { font-size: 1.1rem; color: #c9d6ea }
.entrance { flex: 2 1 22rem; display: grid; align-items: center; padding: 1.5rem }

@media (max-width: 40rem) { .pitch > :global(div) { display: none } }
