.record { display: block }
footer .alert { flex: 1 0 100%; margin: 0 0 0.4rem }

.midway { display: flex; flex-direction: column; gap: 0.2rem; min-height: 4rem }
.midway:has(li + li) { min-height: 6.5rem }
.midway h3 { margin: 0; font-size: 1rem }
.midway ul { margin: 0; padding: 0 0.25rem 0 0; overflow-y: auto }
.midway li { display: flex; align-items: center; gap: 0.25rem; margin: 0; padding: 0.25rem 0 }
.midway p { flex: 1; margin: 0; text-wrap: wrap }
.midway span { white-space: nowrap }

/* The list gets the room that's left. If there's too little, the rest scrolls behind Start. */
.new-wash:has(.midway) {
  display: flex;
  flex-direction: column;
  gap: 1rem;
  scroll-padding-bottom: 5.5rem;
}

.new-wash:has(footer .alert) { scroll-padding-bottom: 11rem }
.new-wash:has(.midway) :is(h2, form > .alert) { margin: 0 }
.new-wash:has(.midway) form { display: contents }
.midway + footer { position: sticky; bottom: 0; margin: 0; background: white; box-shadow: 0 1.5rem white }
