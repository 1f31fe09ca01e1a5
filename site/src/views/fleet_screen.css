#fleet { max-width: 58rem; margin-inline: auto }
