.portrait { flex: none; width: var(--portrait-size, 7rem); height: var(--portrait-size, 7rem) }
