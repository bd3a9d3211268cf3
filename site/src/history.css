/* A line down the side, with a dot for each entry. */
ol { list-style: none; padding: 0 }
li { position: relative; margin: 0; margin-inline-start: 5px; padding-block: 0 1rem; padding-inline: 1.25rem 0; border-inline-start: 1px solid var(--border) }
li:last-child { border-color: transparent }
li::before { content: ""; position: absolute; inset-inline-start: -5px; top: 0.4em; width: 9px; height: 9px; border-radius: 50%; background: var(--input); outline: 4px solid var(--background) }
li.checked::before { background: var(--success-mark) }
details { margin: 0; border: 0; padding: 0 }
summary { padding-block: 0.125rem; min-height: 0; color: var(--primary-text) }
p { margin: 0; overflow-wrap: anywhere }
blockquote { margin: 0.25rem 0; padding: 0.5rem 0.75rem; border: 0; border-radius: var(--radius); background: var(--secondary); color: inherit }
