.records { display: grid }
