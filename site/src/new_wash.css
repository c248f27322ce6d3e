.record { display: block }

.midway { display: flex; flex-direction: column; gap: 0.2rem }
.midway h3 { margin: 0; font-size: 1rem }
.midway ul { margin: 0; padding: 0 }
.midway li { display: flex; align-items: center; gap: 0.25rem; margin: 0; padding: 0.25rem 0 }
.midway span { flex: 1 }
