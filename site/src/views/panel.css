aside { height: 100%; overflow-y: auto }
.details { padding: 0.9rem 1rem }
.topics { padding-inline: 1rem }
