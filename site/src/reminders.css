.reminder { display: flex; flex-wrap: wrap; gap: .5rem 1rem; align-items: center; max-width: none }
.reminder span { flex: 1 1 16rem }
